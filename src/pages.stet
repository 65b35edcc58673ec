// Splits an unpacking list into pages. The server remembers nothing between them: a place is the
// number of a page's first step, and a check that only fits that page of that list.
import codec
import sha256 { Sha256, sha256_of }
import ./unpacking { Step }

// With this many, the longest reply fits in 1,232 bytes.
const steps_per_page = 8

// This leaves room for any step's number in a place of 40 characters.
const check_size = 12

// `first` is the number of the first of `steps`, counted from 1. The last page has no `next`.
pub data Page { first: Size, steps: [Step], next: Text? }

spec fn is_later_page(first: Int, step_count: Int) -> Bool {
  9 <= first <= step_count and (first - 1) % 8 == 0
}

// Returns none unless `place` is "start", or the `next` of a page of this very list.
pub fn page_at(steps: [Step], place: Str) -> Page? {
  from steps

  // A page has the eight steps from its first, or all that are left, and names the page that
  // follows.
  claim if result is some(page) {
    page.steps == steps[page.first - 1..min(page.first + 7, steps.size)]
      and if page.first + 8 > steps.size {
        page.next is none
      } else {
        page.next == place_of(page.first + 8, fingerprint(steps))
      }
  }

  // A place gives the page that it was made for, and no other place gives one.
  claim if place == "start" {
    result?.first == 1
  } else {
    every number: Size {
      (result?.first == number)
        == (is_later_page(number, steps.size) and place == place_of(number, fingerprint(steps)))
    }
  }

  list = fingerprint(steps)
  first = if place == "start" { 1 } else { try first_step_at(place, list, steps.size) }
  listed = steps[first - 1..].first_items(steps_per_page)
  following = first + listed.size
  next: Text? = if following <= steps.size { place_of(following, list) } else { none }
  Page { first, steps: listed, next }
}

fn first_step_at(place: Str, list: [u8; 32], step_count: Size) -> Size? {
  claim every wanted: Size {
    (result == wanted) == (is_later_page(wanted, step_count) and place == place_of(wanted, list))
  }

  (number, _) = place.cut('-')
  first = try Size.of(try number.to_int())
  begins_later_page = 1 < first <= step_count and first % steps_per_page == 1
  if begins_later_page and place == place_of(first, list) { first } else { none }
}

// The check covers the number too, so that a slip in that can't skip a page.
fn place_of(first: Size, list: [u8; 32]) -> Text {
  claim result == "{first}-{codec.hex(sha256_of(list + "{first}".bytes)[..12])}"

  // A scanner can send it back, and can't take it for the end of the list.
  claim result != "start" and result != "end" and every byte in result.bytes { byte is '!'..='~' }
  claim if first <= 1 << 48 { result.size <= 40 }

  prove if first <= 1 << 48 { decimal(first).size <= 15 }
  check = sha256.sha256(concat([list, "{first}"]))
  "{first}-{codec.hex(check[..check_size])}"
}

// Depends on all that a packer is shown of each step, and on nothing else.
fn fingerprint(steps: [Step]) -> [u8; 32] {
  spec lines = steps.flat_map(step => step.spelled())

  claim if lines.size < 1 << 60 { result == sha256_of(lines) }

  var hash = Sha256.new()
  for at, step in steps {
    spec done = steps[..at].flat_map(earlier => earlier.spelled())

    invariant if done.size < 1 << 60 { hash.has_input(done) }

    hash.add(step.line())
  }

  hash.digest()
}
