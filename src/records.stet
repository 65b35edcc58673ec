// The four files that scans are judged by.
import csv
import io
import tasks
import ./customers { Customers }
import ./end_row
import ./fields { FieldTable }
import ./recalls { Recalls }
import ./stock { Stock }
import ./survey { Survey }
import ./watched_file { Version, WatchedFile, settling_time }

// Each rename of an export can cost a round of reading, but a scan can't wait forever.
const max_rounds = 10

// The stock can take seconds to read. An export before a scan and one during it need two reads.
const max_stock_reads = 3

pub data Records {
  fields: read FieldTable,
  customers: read Customers,
  recalls: read Recalls,
  stock: read Stock,
}

pub type RecordFolder {
  path: Path,
  fields: WatchedFile<FieldTable>,
  customers: WatchedFile<Customers>,
  recalls: WatchedFile<Recalls>,
  stock: WatchedFile<Stock>,
  passed: List<Version> = [],    // the links and subfolders that an earlier survey passed
  stood_together: Bool = false,  // whether the last refresh found all four in place at once
}
  claim @recalls.keeps_bytes

pub fn RecordFolder.new(folder: Path) -> RecordFolder {
  RecordFolder {
    path: folder,
    fields: WatchedFile.new("{folder}/fields.csv"),
    customers: WatchedFile.new("{folder}/customers.csv"),
    recalls: WatchedFile.new("{folder}/recalls.csv", keeps_bytes: true),
    stock: WatchedFile.new("{folder}/stock.csv"),
  }
}

// Reads whichever files have changed, until it has four that are in place together.
pub fn RecordFolder.refresh(edit self) {
  // The records are only used if a survey found them in place, and nothing has been read since.
  claim @stood_together == last RecordFolder.is_in_place returned true
  claim before RecordFolder.read_changes(_) { RecordFolder.is_in_place never returned true }

  // Records are only taken from a file that has its end row, and from all that's above that.
  claim before csv.decode(rows, _, _) { last end_row.text_above returned above and rows == above }
  claim before csv.decode_with(rows, _, _, _) {
    last end_row.text_above returned above and rows == above
  }

  @stood_together = false
  var rounds = 0, stock_reads = 0
  loop {
    var problem = "its files keep changing"
    @stood_together = @is_in_place() catch e {
      problem = "{e.reason}"
      false
    }

    if @stood_together { return }
    if not @stock.is_unchanged() { stock_reads += 1 }
    if rounds == max_rounds or stock_reads > max_stock_reads {
      return Log.line("can't use {@path.display()}: {problem}")
    }

    @read_changes()
    if not @has_every_file() { return }
    rounds += 1
  }
}

// Whether the versions that were read were all in the folder at one moment during this call.
fn RecordFolder.is_in_place(edit self) -> Bool fails io.Error {
  claim if succeeds and result { WatchedFile<Recalls>.is_unchanged returned true }

  if not @has_every_file() { return false }

  // This comes first, so that the survey shows what the other files were as the recalls were read.
  has_same_recalls = @recalls.is_unchanged()
  now = Survey.of(@path, ["stock.csv", "fields.csv", "customers.csv", "recalls.csv"])
  if now.passed != @passed {
    // As with a file, any change after this wait has a later time.
    if tasks.sleep(settling_time) is :woke { @passed = now.passed }
    return false
  }

  has_same_recalls
    and now.files == [
      @stock.last_read?.version,
      @fields.last_read?.version,
      @customers.last_read?.version,
      @recalls.last_read?.version,
    ]
}

spec fn has_refreshed_all_but_recalls() -> Bool {
  WatchedFile<Stock>.refresh returned _
    and WatchedFile<FieldTable>.refresh returned _
    and WatchedFile<Customers>.refresh returned _
}

fn RecordFolder.read_changes(edit self) {
  // Every file is looked at, and the recalls come last, so that a recall that's made while another
  // file loads still counts.
  claim before WatchedFile<Recalls>.refresh(_, _) { has_refreshed_all_but_recalls() }
  claim before WatchedFile.refresh(_, _) { WatchedFile<Recalls>.refresh never called }
  claim WatchedFile<Recalls>.refresh called

  @stock.refresh(text => Stock.parse(end_row.text_above(text)))
  @fields.refresh(text => FieldTable.parse(end_row.text_above(text)))
  @customers.refresh(text => Customers.parse(end_row.text_above(text)))
  @recalls.refresh(text => Recalls.parse(end_row.text_above(text)))
}

// Whether each file could be used when it was last read. If not, the log says why.
pub fn RecordFolder.has_every_file(self) -> Bool {
  @fields.contents is not none
    and @customers.contents is not none
    and @recalls.contents is not none
    and @stock.contents is not none
}

// Returns none if the last refresh didn't find four good files together. The log says why.
pub fn RecordFolder.records(self) -> Records? {
  claim (result is not none)
    == (@stood_together
      and @fields.contents is not none
      and @customers.contents is not none
      and @recalls.contents is not none
      and @stock.contents is not none)

  if not @stood_together { return none }
  Records {
    fields: try @fields.contents,
    customers: try @customers.contents,
    recalls: try @recalls.contents,
    stock: try @stock.contents,
  }
}
