// The lines that clients send, and the replies and notices that they get. README.md describes them.
import ./cases { Clerk }
import ./chain { Reach }
import ./mailboxes { Notice }
import ./numbers { Document, Filing }
import ./refusal { Refusal }

pub const max_line_size = 1_024

pub type Request = command(Command) | query(Query)

pub type Command =
  | link(Filing, Filing)
  | cite(Filing, Document)
  | same(Document, Document)
  | subscribe(Filing, Reach)
  | unsubscribe(Filing)
  | hand(Filing, Clerk)
  | close(Filing)
  | acknowledge(Int)
  | correct(Correction)

pub type Correction =
  | unlink(Filing, Filing)
  | uncite(Filing, Document)
  | unsame(Document, Document)
  | reopen(Filing)

// What came of a command that was accepted.
pub type Outcome =
  | done
  | unchanged                   // There was nothing to take back or hand over.
  | still_same(List<Document>)  // A shortest chain of the declarations that still join the two.

pub type Query = status(Filing)

// A connection's first line. `last_seen` acknowledges notices before they can be sent again.
pub data Login { token: Text, last_seen: Int? = none }

// Returns the verb in upper case, and the words after it.
fn split(line: [u8]) -> (Text, List<Str>) {
  var words = (line.utf8() else fail Refusal.unknown_command).words().list()
  if words.is_empty() { fail Refusal.unknown_command }
  verb = words.remove(0)
  (verb.upper_ascii(), words)
}

pub fn parse_login(line: [u8]) -> Login {
  match split(line) {
    ("LOGIN", [token]) => Login { token }
    ("LOGIN", [token, number]) => Login { token, last_seen: whole_number(number) }
    ("LOGIN", _) => fail Refusal.bad_arguments
    else => fail Refusal.login_first
  }
}

pub fn parse(line: [u8]) -> Request {
  (verb, words) = split(line)
  match verb {
    "LINK" => :command(:link(filing(first(words)), filing(second(words))))
    "CITE" => :command(:cite(filing(first(words)), document(second(words))))
    "SAME" => :command(:same(document(first(words)), document(second(words))))
    "SUBSCRIBE" => :command(:subscribe(filing(first(words)), reach(second(words))))
    "UNSUBSCRIBE" => :command(:unsubscribe(filing(only(words))))
    "HAND" => :command(:hand(filing(first(words)), second(words)))
    "CLOSE" => :command(:close(filing(only(words))))
    "ACK" => :command(:acknowledge(whole_number(only(words))))
    "UNLINK" => :command(:correct(:unlink(filing(first(words)), filing(second(words)))))
    "UNCITE" => :command(:correct(:uncite(filing(first(words)), document(second(words)))))
    "UNSAME" => :command(:correct(:unsame(document(first(words)), document(second(words)))))
    "REOPEN" => :command(:correct(:reopen(filing(only(words)))))
    "STATUS" => :query(:status(filing(only(words))))
    else => fail Refusal.unknown_command
  }
}

// These give the only argument, or one of two, and refuse a line that has too few or too many.
fn only(words: [Str]) -> Str {
  if words.size == 1 { words[0] } else { fail Refusal.bad_arguments }
}

fn first(words: [Str]) -> Str {
  if words.size == 2 { words[0] } else { fail Refusal.bad_arguments }
}

fn second(words: [Str]) -> Str {
  if words.size == 2 { words[1] } else { fail Refusal.bad_arguments }
}

fn filing(word: Str) -> Filing { numbers.parse_filing(word) else fail Refusal.bad_arguments }

fn document(word: Str) -> Document { numbers.parse_document(word) else fail Refusal.bad_arguments }

fn whole_number(word: Str) -> Int { word.parse_digits(10) else fail Refusal.bad_arguments }

fn reach(word: Str) -> Reach { Reach.of(whole_number(word)) else fail Refusal.bad_arguments }

pub fn reply_line(outcome: Outcome) -> Text {
  match outcome {
    :done => "OK"
    :unchanged => "OK unchanged"
    :still_same(chain) => "OK still_same {chain.map(each => "{each}").join(" ")}"
  }
}

pub fn notice_line(number: Int, notice: Notice) -> Text {
  route = notice.chain.filings.map(each => "{each}").join(" ")
  "NOTICE {number} {notice.chain.start()} {notice.document} VIA {route}"
}
