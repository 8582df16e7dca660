// What a seller submits.
import json { Json }
import ./letters { Fingerprint }

pub type Category =
  | clothing
  | electronics
  | furniture
  | garden
  | hobbies
  | property
  | services
  | sports
  | vehicles
  | other

pub Category is Json

// A ligature can stand for many letters, so those are counted too.
fn fits(text: Str, limit: Size) -> Bool {
  text.char_count() <= limit and letters.of(text).char_count() <= 3 * limit
}

pub type Title = Text
  where fits(it, 120) and letters.of(it) != "",
    "must have a letter or a digit, and at most 120 characters"

pub type Description = Text where fits(it, 2_000), "must have at most 2,000 characters"
pub type Location = Text where 1 <= it.char_count() <= 80
pub type Cents = Int where 0 <= it <= 1_000_000_000_000

pub data Ad {
  category: Category,
  title: Title,
  description: Description = "",
  price_cents: Cents,
  location: Location,
}

pub Ad is Json

pub fn Ad.fingerprint(self) -> Fingerprint { letters.fingerprint(@title, @description, @location) }
