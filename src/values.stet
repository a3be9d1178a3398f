// The small values that requests and stored rows share. Each is checked as it's read.
import error
import time { Date }

const id_characters = ascii_set_where(c => c is 'a'..='z' | 'A'..='Z' | '0'..='9' | '-' | '_' | '.')

// The artist and the shop choose ids, which appear in paths. Upper and lower case differ.
pub type Id = Text
  where 1 <= it.size <= 64 and it.bytes.all(c => id_characters.has(c)) and not it.starts_with("."),
    "must be 1 to 64 letters, digits, dashes, underscores or dots, and not start with a dot"

pub type Title = Text where not it.is_blank() and it.size <= 200, "must have 1 to 200 bytes"

// It has only one spelling, so that the same color can't use up two variants.
pub type Color = Text
  where it.size == 7 and it.starts_with("#") and it.bytes[1..].all(c => c is '0'..='9' | 'a'..='f'),
    "must be like #1a2b3c, in lower case"

// An amount in the shop's one currency. One order may pay 500 prices, as when it renews a pack.
pub type Cents = Int where 0 <= it <= 50_000_000_000
pub type Price = Cents where it <= 100_000_000

// When something happened, in UTC. An earlier date is for recording history.
pub fn date_or_today(given: Date?, now: Moment) -> Date {
  today = time.date(now)
  date = given else today
  if date > today {
    fail error.bad_request("That date is in the future.", code: "future_date")
  }

  date
}
