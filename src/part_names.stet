// The deals, the mail and the bid history give a lot by its name alone, so no two may share one.
// That can't be a `where`, since earlier releases have saved listings in which two do.
import unicode
import ../share/contest { Lot }
import ../share/listing { Listing }

// Names are the same if they differ only in capitals or extra spaces.
fn key_of(name: Str) -> Text { unicode.name_key(unicode.words(name).join(" ")) }

pub fn are_distinct(listing: Listing) -> Bool {
  whole = key_of(Lot.whole.name_in(listing))
  keys = listing.parts.map(part => key_of(part.name))
  every i, key in keys { key != whole and not keys[..i].has(key) }
}
