// The lines that clients send, and the replies and notices that they get. README.md describes them.
import ./cases { Clerk }
import ./chain { Reach }
import ./mailboxes { Notice }
import ./numbers { Document, Filing }
import ./refusal { Refusal }

pub const max_line_size = 1_024

pub type Request = command(Command) | query(Query)

pub type Command =
  | link(Filing, Filing)
  | cite(Filing, Document)
  | same(Document, Document)
  | subscribe(Filing, Reach)
  | unsubscribe(Filing)
  | hand(Filing, Clerk)
  | close(Filing)
  | acknowledge(Int)
  | correct(Correction)

pub type Correction =
  | unlink(Filing, Filing)
  | uncite(Filing, Document)
  | unsame(Document, Document)
  | reopen(Filing)

// What came of a command that was accepted.
pub type Outcome =
  | done
  | unchanged                   // There was nothing to take back or hand over.
  | still_same(List<Document>)  // A shortest chain of the declarations that still join the two.

pub type Query = status(Filing)

// A connection's first line. `last_seen` acknowledges notices before they can be sent again.
pub data Login { token: Text, last_seen: Int? = none }

// Returns the verb in upper case, and the words after it.
fn split(line: [u8]) -> (Text, List<Str>) {
  var words = (line.utf8() else fail Refusal.unknown_command).words().list()
  if words.is_empty() { fail Refusal.unknown_command }
  verb = words.remove(0)
  (verb.upper_ascii(), words)
}

pub fn parse_login(line: [u8]) -> Login {
  match split(line) {
    ("LOGIN", [token]) => Login { token }
    ("LOGIN", [token, number]) => Login { token, last_seen: whole_number(number) }
    ("LOGIN", _) => fail Refusal.bad_arguments
    else => fail Refusal.login_first
  }
}

pub fn parse(line: [u8]) -> Request {
  match split(line) {
    ("LINK", [first, second]) => :command(:link(filing(first), filing(second)))
    ("CITE", [case, cited]) => :command(:cite(filing(case), document(cited)))
    ("SAME", [first, second]) => :command(:same(document(first), document(second)))
    ("SUBSCRIBE", [case, links]) => :command(:subscribe(filing(case), reach(links)))
    ("UNSUBSCRIBE", [case]) => :command(:unsubscribe(filing(case)))
    ("HAND", [case, colleague]) => :command(:hand(filing(case), colleague))
    ("CLOSE", [case]) => :command(:close(filing(case)))
    ("ACK", [number]) => :command(:acknowledge(whole_number(number)))
    ("UNLINK", [first, second]) => :command(:correct(:unlink(filing(first), filing(second))))
    ("UNCITE", [case, cited]) => :command(:correct(:uncite(filing(case), document(cited))))
    ("UNSAME", [first, second]) => :command(:correct(:unsame(document(first), document(second))))
    ("REOPEN", [case]) => :command(:correct(:reopen(filing(case))))
    ("STATUS", [case]) => :query(:status(filing(case)))
    ("LINK" | "CITE" | "SAME" | "SUBSCRIBE" | "UNSUBSCRIBE" | "CLOSE" | "ACK" | "STATUS", _) =>
      fail Refusal.bad_arguments
    ("HAND" | "UNLINK" | "UNCITE" | "UNSAME" | "REOPEN", _) => fail Refusal.bad_arguments
    else => fail Refusal.unknown_command
  }
}

fn filing(word: Str) -> Filing { numbers.parse_filing(word) else fail Refusal.bad_arguments }

fn document(word: Str) -> Document { numbers.parse_document(word) else fail Refusal.bad_arguments }

fn whole_number(word: Str) -> Int { word.parse_digits(10) else fail Refusal.bad_arguments }

fn reach(word: Str) -> Reach { Reach.of(whole_number(word)) else fail Refusal.bad_arguments }

pub fn reply_line(outcome: Outcome) -> Text {
  match outcome {
    :done => "OK"
    :unchanged => "OK unchanged"
    :still_same(chain) => "OK still_same {chain.map(each => "{each}").join(" ")}"
  }
}

pub fn notice_line(number: Int, notice: Notice) -> Text {
  route = notice.chain.filings.map(each => "{each}").join(" ")
  "NOTICE {number} {notice.chain.start()} {notice.document} VIA {route}"
}
