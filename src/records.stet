// The four files that scans are judged by.
import csv
import io
import tasks
import ./customers { Customers }
import ./end_row
import ./fields { FieldTable }
import ./recalls { Recalls }
import ./stock { Stock }
import ./survey { Route, Survey }
import ./watched_file { WatchedFile, settling_time }

// Each rename of an export can cost a round of reading, but a scan can't wait forever.
const max_rounds = 10

// The stock can take seconds to read. An export before a scan and one during it need two reads.
const max_stock_reads = 3

pub data Records {
  fields: read FieldTable,
  customers: read Customers,
  recalls: read Recalls,
  stock: read Stock,
}

pub type RecordFolder {
  path: Path,
  fields: WatchedFile<FieldTable>,
  customers: WatchedFile<Customers>,
  recalls: WatchedFile<Recalls>,
  stock: WatchedFile<Stock>,
  settled_route: Route = [],     // one that an earlier survey took, at least `settling_time` ago
  stood_together: Bool = false,  // whether the last refresh found all four in place at once
}
  claim @recalls.keeps_bytes

pub fn RecordFolder.new(folder: Path) -> RecordFolder {
  RecordFolder {
    path: folder,
    fields: WatchedFile.new("{folder}/fields.csv"),
    customers: WatchedFile.new("{folder}/customers.csv"),
    recalls: WatchedFile.new("{folder}/recalls.csv", keeps_bytes: true),
    stock: WatchedFile.new("{folder}/stock.csv"),
  }
}

// Reads whichever files have changed, until it has four that are in place together.
pub fn RecordFolder.refresh(edit self) {
  // The records are only used if a survey found them in place, and nothing has been read since.
  claim @stood_together == last RecordFolder.check returned :in_place
  claim before RecordFolder.read_changes(_) { RecordFolder.check never returned :in_place }

  // Records are only taken from a file that has its end row, and from all that's above that.
  claim before csv.decode(rows, _, _) { last end_row.text_above returned above and rows == above }
  claim before csv.decode_with(rows, _, _, _) {
    last end_row.text_above returned above and rows == above
  }

  @stood_together = false
  var rounds = 0, stock_reads = 0
  loop {
    finding = @check()
    if finding is :in_place {
      @stood_together = true
      return
    }

    if finding is :new_route(route) { @wait_to_settle(route) }

    // These count the round that's about to begin.
    rounds += 1
    if not @stock.is_unchanged() { stock_reads += 1 }
    if rounds > max_rounds or stock_reads > max_stock_reads {
      return Log.line("can't use {@path.display()}: {finding.problem()}")
    }

    @read_changes()
    if not @has_every_file() { return }
  }
}

type Finding =
  | in_place          // the versions that were read were all in the folder at one moment
  | needs_reading     // a file has changed, or hasn't been loaded
  | new_route(Route)  // a link or a subfolder has changed, so the survey shows nothing
  | failed(io.Error)

// What the log says if this is still the finding when the rounds run out.
fn Finding.problem(self) -> Text {
  if self is :failed(error) { "{error.reason}" } else { "its files keep changing" }
}

// Compares what was read with what's in the folder during this call.
fn RecordFolder.check(self) -> Finding {
  claim if result is :in_place { WatchedFile<Recalls>.is_unchanged returned true }

  if not @has_every_file() { return :needs_reading }

  // This comes first, so that the survey shows what the other files were as the recalls were read.
  has_same_recalls = @recalls.is_unchanged()
  files = [
    @stock.named_version(),
    @fields.named_version(),
    @customers.named_version(),
    @recalls.named_version(),
  ]
  survey = Survey.of(@path, files) catch e { return :failed(e) }
  if survey.route != @settled_route { return :new_route(survey.route) }
  if has_same_recalls and survey.found_every_file { :in_place } else { :needs_reading }
}

// As with a file, any change to the route after this wait has a later time.
fn RecordFolder.wait_to_settle(edit self, route: Route) {
  if tasks.sleep(settling_time) is :woke { @settled_route = route }
}

spec fn has_refreshed_all_but_recalls() -> Bool {
  WatchedFile<Stock>.refresh returned _
    and WatchedFile<FieldTable>.refresh returned _
    and WatchedFile<Customers>.refresh returned _
}

fn RecordFolder.read_changes(edit self) {
  // Every file is looked at, and the recalls come last, so that a recall that's made while another
  // file loads still counts.
  claim before WatchedFile<Recalls>.refresh(_, _) { has_refreshed_all_but_recalls() }
  claim before WatchedFile.refresh(_, _) { WatchedFile<Recalls>.refresh never called }
  claim WatchedFile<Recalls>.refresh called

  @stock.refresh(text => Stock.parse(end_row.text_above(text)))
  @fields.refresh(text => FieldTable.parse(end_row.text_above(text)))
  @customers.refresh(text => Customers.parse(end_row.text_above(text)))
  @recalls.refresh(text => Recalls.parse(end_row.text_above(text)))
}

// Whether each file could be used when it was last read. If not, the log says why.
pub fn RecordFolder.has_every_file(self) -> Bool {
  @fields.contents is not none
    and @customers.contents is not none
    and @recalls.contents is not none
    and @stock.contents is not none
}

// Returns none if the last refresh didn't find four good files together. The log says why.
pub fn RecordFolder.records(self) -> Records? {
  claim (result is not none)
    == (@stood_together
      and @fields.contents is not none
      and @customers.contents is not none
      and @recalls.contents is not none
      and @stock.contents is not none)

  if not @stood_together { return none }
  Records {
    fields: try @fields.contents,
    customers: try @customers.contents,
    recalls: try @recalls.contents,
    stock: try @stock.contents,
  }
}
