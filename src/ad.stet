// What a seller submits.
import json { Json }

pub type Category =
  | clothing
  | electronics
  | furniture
  | garden
  | hobbies
  | property
  | services
  | sports
  | vehicles
  | other

pub Category is Json

pub type Title = Text where 1 <= it.char_count() <= 120
pub type Description = Text where it.char_count() <= 2_000
pub type Location = Text where 1 <= it.char_count() <= 80
pub type Cents = Int where 0 <= it <= 1_000_000_000_000

pub data Ad {
  category: Category,
  title: Title,
  description: Description = "",
  price_cents: Cents,
  location: Location,
}

pub Ad is Json
