// Splits an unpacking list into pages. The server remembers nothing between them: a place is the
// number of a page's first step, and a check that only fits that page of that list.
import codec
import sha256 { Sha256 }
import ./unpacking { Step }

// With this many, the longest reply fits in 1,232 bytes.
const steps_per_page = 8

// This leaves room for any step's number in a place of 40 characters.
const check_size = 12

// `first` is the number of the first of `steps`, counted from 1. The last page has no `next`.
pub data Page { first: Size, steps: [Step], next: Text? }

// Returns none unless `place` is "start", or the `next` of a page of this very list.
pub fn page_at(steps: [Step], place: Str) -> Page? {
  from steps

  list = fingerprint(steps)
  first = if place == "start" { 1 } else { try first_step_at(place, list, steps.size) }
  listed = steps[first - 1..].first_items(steps_per_page)
  following = first + listed.size
  next: Text? = if following <= steps.size { place_of(following, list) } else { none }
  Page { first, steps: listed, next }
}

fn first_step_at(place: Str, list: [u8; 32], step_count: Size) -> Size? {
  (number, _) = place.cut('-')
  first = try Size.of(try number.to_int())
  begins_later_page = 1 < first <= step_count and first % steps_per_page == 1
  if begins_later_page and place == place_of(first, list) { first } else { none }
}

// The check covers the number too, so that a slip in that can't skip a page.
fn place_of(first: Size, list: [u8; 32]) -> Text {
  check = sha256.sha256(concat([list, "{first}"]))
  "{first}-{codec.hex(check[..check_size])}"
}

// Depends on all that a packer is shown of each step, and on nothing else.
fn fingerprint(steps: [Step]) -> [u8; 32] {
  var hash = Sha256.new()
  for step in steps { hash.add(step.line()) }

  hash.digest()
}
