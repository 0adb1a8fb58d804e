// The deals, the mail and the bid history give a lot by its name alone, so no two may share one.
// That can't be a `where`, since earlier releases have saved listings in which two do.
import calls
import unicode
import ../share/contest { Lot }
import ../share/listing { Listing }

// Names are the same if they differ only in capitals or extra spaces.
fn key_of(name: Str) -> Text { unicode.name_key(unicode.words(name).join(" ")) }

fn keys_of(listing: Listing) -> List<Text> { listing.parts.map(part => key_of(part.name)) }

// The rule, which `check` and each new sale are held to.
pub fn are_distinct(listing: Listing) -> Bool {
  whole = key_of(Lot.whole.name_in(listing))
  keys = keys_of(listing)
  every i, key in keys { key != whole and not keys[..i].has(key) }
}

// Refuses a listing at the first part that's at fault.
pub fn check(listing: Listing) {
  claim succeeds == are_distinct(listing)

  whole_name = Lot.whole.name_in(listing)
  keys = keys_of(listing)
  whole = key_of(whole_name)
  for i, key in keys {
    invariant every j in 0..i { keys[j] != whole and not keys[..j].has(keys[j]) }

    if key == whole {
      refuse(i, "can't be named \"{whole_name}\", which means all of the parts together.")
    }

    if keys[..i].find(key) is some(twin) {
      refuse(i, "has the same name as part {twin + 1}. Give each part a name of its own.")
    }
  }
}

fn refuse(position: Int, fault: Str) {
  fail calls.invalid("Part {position + 1} {fault}", field: "parts[{position}].name")
}
