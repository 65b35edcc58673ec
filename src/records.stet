// The four files that scans are judged by.
import csv
import ./customers { Customers }
import ./end_row
import ./fields { FieldTable }
import ./recalls { Recalls }
import ./stock { Stock }
import ./watched_file { WatchedFile }

pub data Records {
  fields: read FieldTable,
  customers: read Customers,
  recalls: read Recalls,
  stock: read Stock,
}

pub type RecordFolder {
  fields: WatchedFile<FieldTable>,
  customers: WatchedFile<Customers>,
  recalls: WatchedFile<Recalls>,
  stock: WatchedFile<Stock>,
}

pub fn RecordFolder.new(folder: Path) -> RecordFolder {
  RecordFolder {
    fields: WatchedFile.new("{folder}/fields.csv"),
    customers: WatchedFile.new("{folder}/customers.csv"),
    recalls: WatchedFile.new("{folder}/recalls.csv"),
    stock: WatchedFile.new("{folder}/stock.csv"),
  }
}

spec fn has_refreshed_all_but_recalls() -> Bool {
  WatchedFile<Stock>.refresh returned _
    and WatchedFile<FieldTable>.refresh returned _
    and WatchedFile<Customers>.refresh returned _
}

// Reads whichever files have changed.
pub fn RecordFolder.refresh(edit self) {
  // Every file is looked at, and the recalls come last, so that a recall that's made while another
  // file loads still counts.
  claim before WatchedFile<Recalls>.refresh(_, _) { has_refreshed_all_but_recalls() }
  claim before WatchedFile.refresh(_, _) { WatchedFile<Recalls>.refresh never called }
  claim WatchedFile<Recalls>.refresh called

  // Records are only taken from a file that has its end row, and from all that's above that.
  claim before csv.decode(rows, _, _) { last end_row.text_above returned above and rows == above }

  @stock.refresh(text => Stock.parse(end_row.text_above(text)))
  @fields.refresh(text => FieldTable.parse(end_row.text_above(text)))
  @customers.refresh(text => Customers.parse(end_row.text_above(text)))
  @recalls.refresh(text => Recalls.parse(end_row.text_above(text)))
}

// Returns none if any file couldn't be used at the last refresh. The log says why.
pub fn RecordFolder.records(self) -> Records? {
  claim (result is not none)
    == (@fields.contents is not none
      and @customers.contents is not none
      and @recalls.contents is not none
      and @stock.contents is not none)

  Records {
    fields: try @fields.contents,
    customers: try @customers.contents,
    recalls: try @recalls.contents,
    stock: try @stock.contents,
  }
}
