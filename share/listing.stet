// What a seller says about a cell. A form shows the message that follows each `where`.
import fields
import ./money { ScrapValue }

pub const min_parts = 2
pub const max_parts = 40
pub const max_photos = 8
pub const max_photo_bytes = 8_000_000

pub type Name = Text
  where not it.is_blank() and it.char_count() <= 100, "Fill this in, with up to 100 characters."

pub type Condition = Text where it.char_count() <= 300, "Keep this to 300 characters."
pub type Description = Text where it.char_count() <= 4_000, "Keep this to 4,000 characters."

pub table Kind | label: Str {
  arm          | "Robot arm"
  controller   | "Controller"
  fixture      | "Fixture"
  tooling      | "Tooling"
  conveyor     | "Conveyor"
  vision       | "Vision"
  guarding     | "Guarding"
  other        | "Other"
}

// `id` only tells the rows of the seller's form apart. A bid names a part by its position.
pub data Part { key id: Int, kind: Kind, name: Name, condition: Condition, scrap: ScrapValue }

pub Part is fields.Fields

pub type Parts = List<Part>
  where min_parts <= it.size <= max_parts, "A cell has from 2 to 40 parts."

// `group` is the engineering group that's selling.
pub data Listing {
  title: Name,
  group: Name,
  location: Name,
  description: Description,
  parts: Parts,
}

pub fn Listing.scrap_total(self) -> Int { @parts.sum(part => part.scrap) }
