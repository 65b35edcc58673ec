// What a scene does to the server that's running: it sends requests, and changes the records.
import server/scenarios { read_file, write_bytes, write_file }

pub const end_line = "END OF FILE\n"

// ## Requests

// Returns the reply, or nothing if none arrives within a second.
pub fn send(datagram: Str, scanner: Str = "scanner") -> Text {
  write_bytes(scanner, datagram, 1s).bytes().utf8_lossy()
}

// Returns the lines of the reply.
pub fn list(barcode: Str, place: Str = "start", order: Str = "1002") -> List<Text> {
  send("LIST t {order} {place} {barcode}").lines().map(line => "{line}")
}

pub fn next_place(page: Str) -> Text { page.lines()[0].words().last() else panic("no header") }

// ## Files

pub fn with_end_row(rows: Str) -> Text { "{rows.trim_end()}\n{end_line}" }

pub fn contents_of(path: Str) -> Text { read_file(path) else panic("there's no such file") }

// Writes a whole file: `rows`, and then the end row.
pub fn write_rows(path: Str, rows: Str) { write_file(path, with_end_row(rows)) }

// Puts `rows` just above the file's end row.
pub fn add_rows(path: Str, rows: Str) {
  write_file(path, contents_of(path).replace(end_line, with_end_row(rows)))
}

// Makes these the only recalls.
pub fn set_recalls(rows: Str) { write_rows("records/recalls.csv", "product,batch\n{rows}") }

pub fn change_stock(from: Str, to: Str) {
  stock = contents_of("records/stock.csv")
  expect stock.count(from) == 1
  write_file("records/stock.csv", stock.replace(from, to))
}
