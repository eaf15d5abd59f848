// The numbers that name filings and documents, each in one spelling.

const max_number_size = 64

pub type Number = Text where is_number(it)

// A patent application: one of the firm's cases, or an earlier filing that cases link to.
pub type Filing = distinct Number

// A publication that an examiner can cite.
pub type Document = distinct Number

fn is_number(text: Str) -> Bool {
  1 <= text.size <= max_number_size
    and text.bytes.all(byte => byte is 'A'..='Z' | '0'..='9' | '-' | '.')
}

// Commas and slashes are only decoration. Hyphens aren't: Japan's H1-012345 and H10-12345 are
// different publications.
fn parse_number(word: Str) -> Number? {
  Number.of(word.upper_ascii().replace(",", "").replace("/", ""))
}

pub fn parse_filing(word: Str) -> Filing? { Filing(try parse_number(word)) }

pub fn parse_document(word: Str) -> Document? { Document(try parse_number(word)) }

expect parse_number("us16/123,456") == "US16123456"
expect parse_number("JPH1-012345") != parse_number("JPH10-12345")
expect parse_number(each("", ",/", "US 1", "É1", "A".repeat(65))) is none
