// The datagrams that a scanner and the server exchange. README.md describes them.
import ./customers { CustomerNumber }

pub const max_request_size = 4096
const max_tag_size = 40

// The scanner's name for one scan. The reply repeats it, since replies can arrive late or twice.
pub type Tag = Text where 1 <= it.size <= max_tag_size and it.bytes.all(byte => byte is '!'..='~')

pub data Scan { customer: CustomerNumber, barcode: List<u8> }

// `scan` is none if what follows the tag is malformed.
pub data Request { tag: Tag, scan: Scan? }

// Returns none for a datagram that must get no reply. That includes every reply, or two servers
// could be made to answer each other forever.
pub fn parse_request(datagram: [u8]) -> Request? {
  line = datagram.trim_end()
  (tag, rest) = (try line.strip_prefix("SCAN ")).cut(' ')
  Request { tag: try Tag.of(try tag.utf8()), scan: parse_scan(rest else []) }
}

fn parse_scan(bytes: [u8]) -> Scan? {
  (digits, barcode) = bytes.cut(' ')
  Scan { customer: try CustomerNumber.of(try digits.parse_digits(10)), barcode: try barcode }
}
