// A broker that can't start says why by its exit code, prints nothing to standard output, and
// leaves alone the one that's running.
import exec
import ./clients { free_port, log_in, program, start_server, stop_server, tokens_for }

fn expect_exit(command: exec.Command, env: List<exec.Variable>, code: Int) {
  run = exec.run(command, exec.Start { env, settings: [exec.unset("TOKENS")] }, timeout: 1m)
  if run.status != :exited(code) { panic("expected exit code {code}, but got {run.code()}") }
  if not run.unchecked_output.is_empty() { panic("it printed {run.unchecked_output.utf8_lossy()}") }
}

fn main() {
  port = free_port()
  on_next_port = exec.any_program(program(), ["--listen", "127.0.0.1:{port + 1}"])
  expect_exit(on_next_port, [], 2)
  expect_exit(exec.any_program(program(), []), [tokens_for(1)], 2)

  server = start_server(port, 1)
  expect_exit(on_next_port, [tokens_for(1)], 3)
  log_in(port, 0).ask("STATUS A", "OK unassigned")
  stop_server(server)
}
