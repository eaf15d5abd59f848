// The lines that clients send. README.md describes them.
import ./chain { Reach }
import ./numbers { Filing }
import ./refusal { Refusal }

pub const max_line_size = 1_024

pub type Request = command(Command) | query(Query)

pub type Command =
  | link(Filing, Filing)
  | subscribe(Filing, Reach)
  | unsubscribe(Filing)
  | close(Filing)

pub type Query = status(Filing)

// A connection's first line.
pub data Login { token: Text }

// Returns the verb in upper case, and the words after it.
fn split(line: [u8]) -> (Text, List<Str>) {
  var words = (line.utf8() else fail Refusal.unknown_command).words().list()
  if words.is_empty() { fail Refusal.unknown_command }
  verb = words.remove(0)
  (verb.upper_ascii(), words)
}

pub fn parse_login(line: [u8]) -> Login {
  match split(line) {
    ("LOGIN", [token]) => Login { token }
    ("LOGIN", _) => fail Refusal.bad_arguments
    else => fail Refusal.login_first
  }
}

pub fn parse(line: [u8]) -> Request {
  match split(line) {
    ("LINK", [first, second]) => :command(:link(filing(first), filing(second)))
    ("SUBSCRIBE", [case, links]) => :command(:subscribe(filing(case), reach(links)))
    ("UNSUBSCRIBE", [case]) => :command(:unsubscribe(filing(case)))
    ("CLOSE", [case]) => :command(:close(filing(case)))
    ("STATUS", [case]) => :query(:status(filing(case)))
    ("LINK" | "SUBSCRIBE" | "UNSUBSCRIBE" | "CLOSE" | "STATUS", _) => fail Refusal.bad_arguments
    else => fail Refusal.unknown_command
  }
}

fn filing(word: Str) -> Filing { numbers.parse_filing(word) else fail Refusal.bad_arguments }

fn whole_number(word: Str) -> Int { word.parse_digits(10) else fail Refusal.bad_arguments }

fn reach(word: Str) -> Reach { Reach.of(whole_number(word)) else fail Refusal.bad_arguments }
