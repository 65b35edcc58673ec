import ./helpers { case_id, date, pack_id }
import ./label { Label }
import ./stock { Entry }
import ./unpacking { Action }

fn packs(count: Size) -> List<Entry> {
  List.filled_by(count, number => Entry {
    label: Label { id: pack_id("p{number}"), batch: "B1", expiry: date("2029-12-31") },
    holds: 0,
    inside: case_id("c"),
  })
}

fn steps_for(entries: [Entry]) -> List<Step> {
  from entries

  var steps = List<Step>()
  for position, entry in entries {
    steps.push(Step { action: :remove(:recalled), packs: 1, entry, position })
  }

  steps
}

fn second_place(steps: [Step]) -> Text {
  page_at(steps, "start")?.next else panic("the list has one page")
}

test "the pages from start to end have each step once, eight to a page" {
  entries = packs(each(1..=33))
  steps = steps_for(entries)
  var place = "start", seen = List<Step>()
  loop {
    page = page_at(steps, place) else panic("a place was refused")
    expect page.first == seen.size + 1 and page.steps.size == min(8, steps.size - seen.size)
    expect not page.steps.is_empty()
    seen.extend(page.steps)
    place = page.next else break
  }

  expect seen == steps
}

test "a place is refused once any part of any step differs" {
  entries = packs(17)
  place = second_place(steps_for(entries))
  (at, part) = (each(0..17), each(0..10))

  var changed = copy entries
  match part {
    0 => changed[at].label.id = case_id("p{at}")
    1 => changed[at].label.id.serial = "other"
    2 => changed[at].label.batch = "b1"
    3 => changed[at].label.expiry = date("2029-12-30")
    4 => changed[at].inside = pack_id("c")
    5 => changed[at].inside = case_id("d")
    6 => changed.swap(at, (at + 1) % 17)
    else => {}
  }

  var steps = steps_for(changed)
  match part {
    7 => steps[at].action = each(Action.open, Action.remove(:expired))
    8 => steps[at].packs = 2
    9 => _ = steps.remove(at)
    else => {}
  }

  expect page_at(steps, place) is none
}

test "a place outlasts a change that no step shows" {
  entries = packs(9)
  place = second_place(steps_for(entries))
  var changed = copy entries
  changed[0].holds = 5
  var steps = steps_for(changed)
  steps[0].position = 99
  expect page_at(steps, place)?.first == 9
}

test "a place that no page gave is refused" {
  entries = packs(30)
  steps = steps_for(entries)
  place = second_place(steps)
  check = place.trim_prefix("9")
  for other in ["end", "START", "9", "9-", "-", "0{place}", "+{place}", "{place}0", place[..20]] {
    expect page_at(steps, other) is none
  }

  for number in ["", "0", "1", "10", "17", "33", "-7", "99999999999999999999"] {
    expect page_at(steps, "{number}{check}") is none
  }
}

test "even with the right check, a place has to begin a later page" {
  entries = packs(16)
  steps = steps_for(entries)
  expect page_at(steps, place_of(each(0, 1, 8, 10, 17), fingerprint(steps))) is none
}
