// What things are called and numbered by. Each is checked once, where it's read from a request.

// An event's place in the log, counting from 1.
pub type Position = Int where it >= 1

pub type RequestId = distinct Int
pub type NoticeId = distinct Int

pub type Name = Text where is_name(it), "must be 1 to 128 letters, digits or -_.:"

// The made-up id that producers mark a person's fields with.
pub type Traveler = Name

pub type Dispute = Name

// The name that a consumer's token is listed under.
pub type Consumer = Text

pub type FieldName = Text

fn is_name(text: Str) -> Bool {
  1 <= text.size <= 128
    and text.bytes.all(c => c is 'a'..='z' | 'A'..='Z' | '0'..='9' | '-' | '_' | '.' | ':')
}
