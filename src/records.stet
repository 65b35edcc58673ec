// The four files that scans are judged by.
import ./customers { Customers }
import ./fields { FieldTable }
import ./recalls { Recalls }
import ./stock { Stock }
import ./watched_file { WatchedFile }

pub data Records {
  fields: read FieldTable,
  customers: read Customers,
  recalls: read Recalls,
  stock: read Stock,
}

pub type RecordFolder {
  fields: WatchedFile<FieldTable>,
  customers: WatchedFile<Customers>,
  recalls: WatchedFile<Recalls>,
  stock: WatchedFile<Stock>,
}

pub fn RecordFolder.new(folder: Path) -> RecordFolder {
  RecordFolder {
    fields: WatchedFile.new("{folder}/fields.csv"),
    customers: WatchedFile.new("{folder}/customers.csv"),
    recalls: WatchedFile.new("{folder}/recalls.csv"),
    stock: WatchedFile.new("{folder}/stock.csv"),
  }
}

// Reads whichever files have changed.
pub fn RecordFolder.refresh(edit self) {
  // The stock goes first, so that a recall that's made while it loads still counts.
  @stock.refresh(Stock.parse)
  @fields.refresh(FieldTable.parse)
  @customers.refresh(Customers.parse)
  @recalls.refresh(Recalls.parse)
}

// Returns none if any file couldn't be used at the last refresh. The log says why.
pub fn RecordFolder.records(self) -> Records? {
  Records {
    fields: try @fields.contents,
    customers: try @customers.contents,
    recalls: try @recalls.contents,
    stock: try @stock.contents,
  }
}
