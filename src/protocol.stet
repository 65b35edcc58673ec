// The datagrams that a scanner and the server exchange. README.md describes them.
import time
import ./customers { CustomerNumber }
import ./fitness { spelling }
import ./opening { Removal }
import ./pages { page_at }
import ./unpacking { Unpacking }
import ./verdict { HoldReason, Verdict }

pub const max_request_size = 4096
const max_word_size = 40

// With this many, the longest reply fits in 1,232 bytes, which no IPv6 link has to fragment.
const max_listed_packs = 10

pub type Word = Text where 1 <= it.size <= max_word_size and it.bytes.all(byte => byte is '!'..='~')

// The scanner's name for one request. The reply repeats it, since replies can arrive late or twice.
pub type Tag = Word

// A LIST's place says which page it wants.
pub type Verb = scan | list(place: Word)

// Who the carton is for, and when it's due.
pub data Order { customer: CustomerNumber, delivery: time.Date? = none }

pub data Query { verb: Verb, order: Order, barcode: List<u8> }

// `query` is none if what follows the tag is malformed.
pub data Request { tag: Tag, query: Query? }

// Whether `bytes` is the customer's number, followed by `@` and the delivery date if there is one.
spec fn spells_order(bytes: [u8], order: Order) -> Bool {
  date = order.delivery else return bytes.parse_digits(10) == order.customer
  sign = bytes.size - "@YYYY-MM-DD".size
  sign >= 0
    and bytes[..sign].parse_digits(10) == order.customer
    and bytes[sign] == '@'
    and bytes[sign + 1..] == time.date_text(date)
}

// Whether `bytes` is the order, any place and the barcode, with a space between each two.
spec fn spells(bytes: [u8], query: Query) -> Bool {
  rest = if query.verb is :list(place) {
    place.bytes + [' '] + query.barcode
  } else {
    query.barcode
  }

  space = bytes.size - rest.size - 1
  space >= 0
    and spells_order(bytes[..space], query.order)
    and bytes[space] == ' '
    and bytes[space + 1..] == rest
}

// Whether `line` is the whole of this request.
spec fn spells_request(line: [u8], tag: Tag, query: Query) -> Bool {
  word = if query.verb is :scan { "SCAN" } else { "LIST" }
  line.strip_prefix("{word} {tag} ") is some(after_tag) and spells(after_tag, query)
}

// Returns none for a datagram that must get no reply. That includes every reply, or two servers
// could be made to answer each other forever.
pub fn parse_request(datagram: [u8]) -> Request? {
  // The tag and the query are the datagram's own.
  claim if result is some(request) {
    datagram.trim_end() == "SCAN {request.tag}".bytes
      or datagram.trim_end() == "LIST {request.tag}".bytes
      or datagram.starts_with("SCAN {request.tag} ")
      or datagram.starts_with("LIST {request.tag} ")
  }

  claim if result is some(request) and request.query is some(query) {
    spells_request(datagram.trim_end(), request.tag, query)
  }

  // Every request that's well formed is read.
  claim every request: Request {
    if request.query is some(query) and spells_request(datagram.trim_end(), request.tag, query) {
      result == request
    }
  }

  line = datagram.trim_end()
  is_list = line.starts_with("LIST ")
  (tag, rest) = (try line.strip_prefix(if is_list { "LIST " } else { "SCAN " })).cut(' ')
  query = if is_list { parse_list(rest else []) } else { parse_scan(rest else []) }
  Request { tag: try Tag.of(try tag.utf8()), query }
}

fn parse_scan(bytes: [u8]) -> Query? {
  claim every query: Query {
    (result == query) == (query.verb is :scan and spells(bytes, query))
  }

  (order, barcode) = bytes.cut(' ')
  Query { verb: :scan, order: try parse_order(order), barcode: try barcode }
}

fn parse_list(bytes: [u8]) -> Query? {
  claim every query: Query {
    (result == query) == (query.verb is :list(_) and spells(bytes, query))
  }

  (order, rest) = bytes.cut(' ')
  (place, barcode) = (try rest).cut(' ')
  verb = Verb.list(try Word.of(try place.utf8()))
  Query { verb, order: try parse_order(order), barcode: try barcode }
}

fn parse_order(bytes: [u8]) -> Order? {
  claim every order: Order { (result == order) == spells_order(bytes, order) }

  (digits, date) = bytes.cut('@')
  customer = try CustomerNumber.of(try digits.parse_digits(10))
  delivery: time.Date? = if date is some(text) { try time.Date.parse(text) } else { none }
  Order { customer, delivery }
}

// `verb` only matters if the carton has to be opened.
pub fn reply(tag: Tag, verdict: Verdict, verb: Verb = :scan) -> Text {
  // Only a carton that may ship is told to, and every reply names its scan.
  claim result.starts_with("SHIP") == (verdict is :ship)
  claim if verdict is :ship { result == "SHIP {tag}\n" }
  claim if verdict is :hold(_) { result.starts_with("HOLD {tag} ") }

  // A short-dated carton can go back on the shelf, so a worse fault must be called what it is.
  claim if verdict is :hold(:unfit(fault)) { result == "HOLD {tag} {spelling(fault)}\n" }

  // The total is of all the packs to remove, and not just those that are listed.
  claim if verdict is :open(opening) and verb is :scan {
    result.starts_with("OPEN {tag} {opening.faults.count(fault => fault is not none)} ")
  }

  // The lines are those of the first ten packs to remove, or of all if there are fewer.
  claim if verdict is :open(opening) and verb is :scan {
    removals = opening.removals()
    count = min(removals.size, 10)
    result == "OPEN {tag} {removals.size} {count}\n" + removals[..count].map(removal_line).join("")
  }

  // A LIST is answered from this carton's own steps.
  claim if verdict is :open(opening) and verb is :list(place) {
    result == list_reply(tag, Unpacking.of(opening), place)
  }

  match verdict {
    :ship => "SHIP {tag}\n"
    :hold(reason) => "HOLD {tag} {reason_words(reason)}\n"
    :open(opening) if verb is :list(place) => list_reply(tag, Unpacking.of(opening), place)
    :open(opening) => {
      removals = opening.removals()
      listed = removals.first_items(max_listed_packs)
      "OPEN {tag} {removals.size} {listed.size}\n" + listed.map(removal_line).join("")
    }
  }
}

fn list_reply(tag: Tag, unpacking: Unpacking, place: Word) -> Text {
  spec all = unpacking.total

  claim match page_at(unpacking.steps, place) {
    none => result == "RESTART {tag}\n"
    some(found) => result
      == "PAGE {tag} {all.recalled} {all.expired} {all.short_dated} {unpacking.steps.size} {found.first} {found.steps.size} {found.next else "end"}\n"
        + found.steps.map(step => step.line()).join("")
  }

  page = page_at(unpacking.steps, place) else return "RESTART {tag}\n"
  total = unpacking.total
  counts = "{total.recalled} {total.expired} {total.short_dated}"
  extent = "{unpacking.steps.size} {page.first} {page.steps.size}"
  "PAGE {tag} {counts} {extent} {page.next else "end"}\n"
    + page.steps.map(step => step.line()).join("")
}

fn reason_words(reason: HoldReason) -> Text {
  match reason {
    :bad_request => "bad-request"
    :records_unavailable => "records-unavailable"
    :unknown_customer => "unknown-customer"
    :unreadable(:unknown_field) => "unreadable unknown-field"
    :unreadable(:bad_length(meaning)) => "unreadable bad-length {meaning.name}"
    :unreadable(:bad_value(meaning)) => "unreadable bad-value {meaning.name}"
    :unreadable(:conflicting(meaning)) => "unreadable conflicting {meaning.name}"
    :unreadable(:missing(meaning)) => "unreadable missing {meaning.name}"
    :not_in_stock => "not-in-stock"
    :wrong_batch => "wrong-batch"
    :wrong_expiry => "wrong-expiry"
    :unfit(fault) => fault.word
    :inside_case(id) => "inside-case {id}"
    :contents_unknown(id) => "contents-unknown {id}"
  }
}

fn removal_line(removal: Removal) -> Text {
  // A line has the pack's fault, its own label, and the case that it's directly in.
  spec pack = removal.pack.label
  claim removal.pack.inside is some(around)
    and result
      == "{spelling(removal.fault)} {pack.id.product} {pack.id.serial} {pack.batch} {pack.expiry} {around.product} {around.serial}\n"

  removal.pack.line(removal.fault.word)
}
