// The lines that clients send. README.md describes them.
import ./numbers { Filing }
import ./refusal { Refusal }

pub const max_line_size = 1_024

pub type Command = link(Filing, Filing)

// A connection's first line.
pub data Login { token: Text }

// Returns the verb in upper case, and the words after it.
fn split(line: [u8]) -> (Text, List<Str>) {
  var words = (line.utf8() else fail Refusal.unknown_command).words().list()
  if words.is_empty() { fail Refusal.unknown_command }
  verb = words.remove(0)
  (verb.upper_ascii(), words)
}

pub fn parse_login(line: [u8]) -> Login {
  match split(line) {
    ("LOGIN", [token]) => Login { token }
    ("LOGIN", _) => fail Refusal.bad_arguments
    else => fail Refusal.login_first
  }
}

pub fn parse(line: [u8]) -> Command {
  match split(line) {
    ("LINK", [first, second]) => :link(filing(first), filing(second))
    ("LINK", _) => fail Refusal.bad_arguments
    else => fail Refusal.unknown_command
  }
}

fn filing(word: Str) -> Filing { numbers.parse_filing(word) else fail Refusal.bad_arguments }
