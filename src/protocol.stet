// The lines that clients send. README.md describes them.
import ./numbers { Filing }
import ./refusal { Refusal }

pub const max_line_size = 1_024

pub type Command = link(Filing, Filing)

pub fn parse(line: [u8]) -> Command {
  words = (line.utf8() else fail Refusal.unknown_command).words().list()
  verb = words.first() else fail Refusal.unknown_command
  match (verb.upper_ascii(), words[1..]) {
    ("LINK", [first, second]) => :link(filing(first), filing(second))
    ("LINK", _) => fail Refusal.bad_arguments
    else => fail Refusal.unknown_command
  }
}

fn filing(word: Str) -> Filing { numbers.parse_filing(word) else fail Refusal.bad_arguments }
