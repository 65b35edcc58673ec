// The records in sample/. C100 holds P1 and P2, which are sound. C200 holds P3 and the case C201,
// which holds P4 and P5. The only recall is of P5's batch, AX204.
import server/scenarios { checkpoint, write_file }
import ./steps { send }

const sample_fields: [u8] = embed "../../../sample/fields.csv"
const sample_customers: [u8] = embed "../../../sample/customers.csv"
const sample_recalls: [u8] = embed "../../../sample/recalls.csv"
const sample_stock: [u8] = embed "../../../sample/stock.csv"

pub const sample_files: List<(Str, [u8])> = [
  ("records/fields.csv", sample_fields),
  ("records/customers.csv", sample_customers),
  ("records/recalls.csv", sample_recalls),
  ("records/stock.csv", sample_stock),
]

pub const c100 = "01161180000000101739063010AX117\u{1d}21C100"
pub const c200 = "01261180000000171739063010MIX9\u{1d}21C200"

pub const c200_opens =
  "OPEN t 1 1\nrecalled 06118000000013 P5 AX204 2039-08-31 16118000000010 C201\n"

pub const c200_page: List<Text> = [
  "PAGE t 1 0 0 3 1 3 end",
  "open 1 26118000000017 C200 MIX9 2039-06-30 - -",
  "open 1 16118000000010 C201 MIX9 2039-06-30 26118000000017 C200",
  "recalled 1 06118000000013 P5 AX204 2039-08-31 16118000000010 C201",
]

pub fn scan_c200() -> Text { send("SCAN t 1002 {c200}") }

// Writes `file`, and expects a scan to be held, with `problem` in the log.
pub fn expect_unusable(path: Str, file: Str, problem: Str) {
  since = checkpoint()
  write_file(path, file)
  expect scan_c200() == "HOLD t records-unavailable\n"
  expect since.log_lines().any(line => line.contains("can't use {path}") and line.contains(problem))
}
