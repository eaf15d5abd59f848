// TOKENS=CLERK:TOKEN,… citations --listen HOST:PORT
//
// A broker that spreads each cited document to the clerks of related patent applications. It keeps
// its data in the folder that DATA names, or else in ./data. README.md describes the protocol.

import cli
import net
import semaphore
import system
import tasks
import server/config
import server/listener
import server/saved_state
import ./broker { database }
import ./dispatcher
import ./folding
import ./memory
import ./talk
import ./upgrading
import ./commands
import ./cases
import ./mailboxes
import ./links
import ./holdings
import ./equivalents

// There's no way around `commands.run`, whose claims say who may change what.
claim never uses saved_state.Database.change except [
  talk.save,
  talk.mark_next_write,
  dispatcher.save_batch,
  folding.fold_batch,
  upgrading.run,
]

claim never uses commands.run except [talk.handle_connection]
claim never uses cases.Cases.set_status except [commands.run]
claim never uses broker.Broker.correct except [commands.run]
claim never uses cases.Cases.reopen except [commands.run]
claim never uses mailboxes.Mailboxes.acknowledge except [commands.run]
claim never uses links.Links.add except [commands.run]
claim never uses links.Links.remove except [commands.run]
claim never uses holdings.Holdings.add_cited except [commands.run]
claim never uses holdings.Holdings.remove_cited except [commands.run]
claim never uses equivalents.Equivalents.declare except [commands.run]
claim never uses equivalents.Equivalents.join except [commands.run]
claim never uses equivalents.Equivalents.take_back except [commands.run]
claim never uses equivalents.Equivalents.declare_groups except [upgrading.run]

// Only a connection that's about to write a notice marks it as sent.
claim never uses mailboxes.Mailboxes.mark_sent except [talk.mark_next_write]

data Options is cli.Cli {
  listen: net.Address,  // where clerks connect
}

fn serve(address: net.Address, tokens: config.Tokens) {
  // The clerks who can be handed a case are those who have a token.
  claim before talk.handle_connection(_, _, names) { names == tokens.names() }

  staff = tokens.names()
  has_listened = listener.serve(
    address.host,
    address.port,
    talk.options,
    port => Console.line("listening on {address.line_with_port(port)}"),
    connection => talk.handle_connection(edit connection, tokens, staff),
    talk.send_goodbye,
    background: dispatcher.run,
  )
  if not has_listened { tasks.quit(1) }
}

// The exit code is 2 for a bad setting, 3 if the data is in use, 4 if it's damaged, and 1 for any
// other failure.
fn main() {
  system.private_file_modes()  // so that this machine's other users can't read what it saves
  options = cli.read<Options>("citations")
  tokens = config.tokens_from_env("TOKENS")

  // One correction withdraws every notice that relied on its fact, however many there are.
  with saved_state.Store =
      database.open(saved_state.Options { max_change_bytes: system.no_limit }) {
    upgrading.run()
    with memory.Borrowing = semaphore.Semaphore.new(1) {
      database.upkeep().run(() => serve(options.listen, tokens))
    }
  }
}
