// The four files that scans are judged by.
import io
import ./customers { Customers }
import ./fields { FieldTable }
import ./recalls { Recalls }
import ./stock { Stock }

pub data Records { fields: FieldTable, customers: Customers, recalls: Recalls, stock: Stock }

pub data BadFile { name: Text, problem: Text }

pub BadFile is Shown {
  fn text(self) -> LogLine { "can't use {@name}: {@problem}" }
}

pub fn load(folder: Path) -> Records fails BadFile {
  Records {
    fields: read_file(folder, "fields.csv", FieldTable.parse),
    customers: read_file(folder, "customers.csv", Customers.parse),
    recalls: read_file(folder, "recalls.csv", Recalls.parse),
    stock: read_file(folder, "stock.csv", Stock.parse),
  }
}

fn read_file<T: Owned, E: Shown>(folder: Path, name: Str, parse: fn(Str) -> T fails E) -> T
    fails BadFile {
  text = io.read_text("{folder}/{name}") catch e { fail BadFile { name, problem: "{e.reason}" } }
  parse(text) catch e { fail BadFile { name, problem: "{e}" } }
}
