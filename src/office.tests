// Helpers that drive a Broker by protocol lines, with no network or disk.
import server/saved_state
import ./broker { Broker }
import ./commands
import ./leads { LeadKey }
import ./memory { Shortage }
import ./protocol

const staff: List<Text> = ["ann", "bob", "cy"]
const ample_bytes = 1 << 30

pub data Office { state: Broker = Broker() }

// Saves a draft as the store would, once it has passed the rules.
fn Office.save(edit self, take draft: Broker) {
  var tx = saved_state.fake_tx("", Moment.epoch())
  saved_state.run_rules(@state, draft, edit tx)
  expect tx.broken_rule is none
  @state = draft
}

// Returns the reply.
pub fn Office.ask(edit self, clerk: Str, line: Str) -> Text {
  request = protocol.parse(line) catch reason { return "ERR {reason.name}" }
  match request {
    :query(query) => "OK {commands.answer(@state, query)}"
    :command(command) => {
      var draft = copy @state
      outcome = commands.run(edit draft, clerk, command, staff) catch reason {
        return "ERR {reason.name}"
      }

      @save(draft)
      protocol.reply_line(outcome)
    }
  }
}

// Runs commands that have to succeed. They're separated by semicolons.
pub fn Office.run(edit self, clerk: Str, lines: Str) {
  for line in lines.split(';') { expect @ask(clerk, line) == "OK" }
}

pub fn Office.follow_leads(
  edit self,
  clerk: Str,
  max_bytes: Int = ample_bytes,
  max_steps: Int = 100,
) {
  var draft = copy @state
  draft.follow_leads(clerk, max_bytes, max_steps)
  @save(draft)
}

pub fn Office.fold_leads(edit self, shortage: Shortage, last: LeadKey?, limit: Int) -> LeadKey? {
  var draft = copy @state
  next = draft.fold_leads(shortage, last, limit)
  @save(draft)
  next
}

pub fn Office.mark_sent(edit self, clerk: Str, number: Int) {
  var draft = copy @state
  draft.mark_sent(clerk, number)
  @save(draft)
}

// Follows leads until there's nothing to do.
pub fn Office.make_notices(edit self) {
  while @state.clerks_with_work() is [next, ..] { @follow_leads(next) }
}

// Makes the notices, and sends the clerk their unacknowledged ones.
pub fn Office.notices(edit self, clerk: Str) -> List<Text> {
  @make_notices()
  @mark_sent(clerk, @state.mailboxes.last_number(clerk))
  @waiting(clerk)
}

pub fn Office.waiting(self, clerk: Str) -> List<Text> {
  @state.mailboxes.after(clerk, 0, Int.max_value())
    .map((((_, number), notice)) => protocol.notice_line(number, notice))
}
