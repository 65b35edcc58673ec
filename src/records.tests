import file_details
import io
import sim
import system { FakeDisk }
import tasks
import ./helpers { date, fields_csv, pack_gtin, pack_id, pack_row, stock_header }
import ./label { Code, Label }
import ./watched_file { Version }

with Fs, Disk, FileInfo, FileControl = FakeDisk.new()

// ## Two exports, which differ in every file

type Export = first | second

// In the order that they're put in place.
const names: List<Str> = ["customers.csv", "fields.csv", "stock.csv", "recalls.csv"]

fn file_of(export: Export, name: Str) -> Text {
  rows = match name {
    "customers.csv" => "customer,min_shelf_life_days\n{Int(export)},0\n"
    "fields.csv" => "{fields_csv}\n9{Int(export)},other,1,5\n"
    "stock.csv" => stock_header + pack_row(export.name)
    else => "product,batch\n{pack_gtin},{export.name}\n"
  }

  rows + "END OF FILE\n"
}

// Says which export each file is from.
fn sources(records: Records) -> List<Export> {
  label = Label { id: pack_id("1"), batch: "first", expiry: date("2029-12-31") }
  are_first = [
    records.customers.min_shelf_life_of(0) is not none,
    records.fields.field_at_start("90") is not none,
    records.stock.entry(pack_id("first")) is not none,
    records.recalls.covers(label),
  ]
  are_first.map(is_first => if is_first { Export.first } else { Export.second })
}

// ## Every way of putting one in place of the other

// The server's folder is site/records.
type Way =
  | files_saved
  | files_swapped
  | file_links_turned
  | folder_swapped
  | folder_link_turned
  | parent_link_turned
  | subfolder_swapped
  | subfolder_link_turned

fn Way.is_file_by_file(self) -> Bool { self is :files_saved | :files_swapped | :file_links_turned }

fn path(text: Str) -> Path { system.any_path(text) }

fn write_export(export: Export, folder: Str) {
  io.make_folders(path(folder))
  for name in names { io.save(path("{folder}/{name}"), file_of(export, name)) }
}

// io.save and io.rename may wait, which can't be done in the middle of a look.
fn rename(from: Str, to: Str) {
  expect Fs.rename(:path(path(from)), :path(path(to))) is :done
}

fn save(name: Str, text: Str) {
  expect Disk.open(:path("draft"), :create_new, :default) is :ok(draft)
    and Disk.write_at(draft, 0, text) is :done
  rename("draft", name)
}

fn link(name: Str, target: Str) {
  file_details.make_symlink(path(target), "draft")
  rename("draft", name)
}

fn swap_names(one: Str, other: Str) {
  rename(one, "draft")
  rename(other, one)
  rename("draft", other)
}

// Puts the first export in place, and has the second ready.
fn Way.set_up(self, link_prefix: Str) {
  (first, second) = match self {
    :files_saved | :files_swapped | :folder_swapped => ("site/records", "second")
    :folder_link_turned => ("site/first", "site/second")
    :parent_link_turned => ("first/records", "second/records")
    :subfolder_swapped => ("site/records/now", "second")
    :file_links_turned | :subfolder_link_turned => ("site/records/first", "site/records/second")
  }

  write_export(:first, first)
  write_export(:second, second)
  if self is :subfolder_swapped | :subfolder_link_turned {
    for name in names { link("site/records/{name}", "{link_prefix}now/{name}") }
  }

  if self is not :files_swapped | :folder_swapped | :subfolder_swapped {
    for name in names { @put_in_place(:first, name, link_prefix) }
  }
}

// The server sees this as one rename. Unless the way is file by file, it replaces all four.
fn Way.put_in_place(self, export: Export, name: Str, link_prefix: Str) {
  match self {
    :files_saved => save("site/records/{name}", file_of(export, name))
    :files_swapped => swap_names("site/records/{name}", "second/{name}")
    :file_links_turned => link("site/records/{name}", "{link_prefix}{export.name}/{name}")
    :folder_swapped => swap_names("site/records", "second")
    :folder_link_turned => link("site/records", export.name)
    :parent_link_turned => link("site", export.name)
    :subfolder_swapped => swap_names("site/records/now", "second")
    :subfolder_link_turned => link("site/records/now", "{link_prefix}{export.name}/")
  }
}

// ## An exporter that acts between the server's looks at the disk

// It puts the second export in place, takes that back in the opposite order, and so on. So the
// folder never has the first stock with the second recalls.
type Exporter {
  way: Way,
  link_prefix: Text,
  plan: List<Int> = [],  // how many renames to make before each look, with the next one last
  renames: Int = 0,
  states: List<List<Export>> = [],  // all that the folder has held since the plan began
}

fn Exporter.start(way: Way) -> Exporter {
  link_prefix = sim.one_of(["", "./", "/here/site/records/"])
  way.set_up(link_prefix)
  Exporter { way, link_prefix }
}

fn Exporter.renames_per_export(self) -> Int {
  if @way.is_file_by_file() { 4 } else { 1 }
}

// How many of the files are the second export's.
fn Exporter.progress(self) -> Int { 4 - (@renames * 4 / @renames_per_export() % 8 - 4).abs() }

fn Exporter.state(self) -> List<Export> {
  List.filled_by(4, at => if at < @progress() { Export.second } else { Export.first })
}

fn Exporter.act(edit self) {
  for _ in 0..(@plan.pop() else 0) {
    before = @progress()
    @renames += 1
    at = min(before, @progress())
    @way.put_in_place(@state()[at], names[at], @link_prefix) catch e { panic("{e}") }
    @states.push(@state())
  }
}

Exporter is FileInfo {
  forward id_of,
    open_parent,
    read_folder,
    read_names,
    disk_space,
    get_attribute,
    read_attributes,
    check_access,
    has_writer_in,
    real_path_of,
    take_cause,
    forget_causes,
    are_new_files_private

  fn stat(edit self, at: system.At, follow: Bool) -> FileInfo.stat {
    @act()
    FileInfo.stat(at, follow)
  }

  fn stat_of(edit self, f: system.OpenFile) -> FileInfo.stat_of {
    @act()
    FileInfo.stat_of(f)
  }

  fn read_link_in(edit self, folder: system.OpenFile, name: [u8]) -> FileInfo.read_link_in {
    @act()
    FileInfo.read_link_in(folder, name)
  }
}

// Returns whether the folder has records after a refresh, during which the exporter follows `plan`.
fn refresh_during(edit exporter: Exporter, plan: [Int], edit folder: RecordFolder) -> Bool {
  exporter.plan = plan.reversed()
  exporter.states = [exporter.state()]
  with FileInfo = edit exporter { folder.refresh() }
  records = folder.records() else return false
  expect exporter.states.has(sources(records))
  true
}

test "one export never causes a hold or a mixture, however and whenever it's put in place" (
  way: Way,
  is_loaded: Bool,
) {
  var exporter = Exporter.start(way), folder = RecordFolder.new("site/records")
  if is_loaded { folder.refresh() }

  var plan = List<Int>()
  for _ in 0..exporter.renames_per_export() {
    plan += List.filled(Sim.below(sim.one_of([1, 4, 12, 40])), 0) + [1]
  }

  expect refresh_during(edit exporter, plan, edit folder)
  expect refresh_during(edit exporter, [], edit folder)
}

test "exports that go to and fro never give a mixture, and can be used once they stop" (way: Way) {
  var exporter = Exporter.start(way), folder = RecordFolder.new("site/records")
  for _ in 0..4 {
    plan = List.filled_by(Sim.below(200), _ => Sim.below(2) * exporter.renames_per_export())
    _ = refresh_during(edit exporter, plan, edit folder)
  }

  expect refresh_during(edit exporter, [], edit folder)
}

// Replaces a file whenever the log says that it's been loaded.
type Replacer { name: Text, loads: Int = 0, last_line: Text = "" }

Replacer is Log {
  forward record, is_enabled

  fn line(edit self, line: LogLine) {
    @last_line = "{line}"
    if @last_line != "loaded records/{@name}" { return }
    @loads += 1
    save("records/{@name}", file_of(:first, @name))
  }
}

test "a file that never stops changing is given up on, and the stock after fewer reads" {
  (name, reads) = each(("stock.csv", max_stock_reads), ("recalls.csv", max_rounds))
  write_export(:first, "records")
  var folder = RecordFolder.new("records")
  var replacer = Replacer { name }
  with Log = edit replacer { folder.refresh() }
  expect folder.records() is none and replacer.loads == reads
  expect replacer.last_line == `can't use records: "its files keep changing"`

  folder.refresh()
  expect folder.records() is not none
}

test "a link's target may have .. in it, and a loop of links only causes a hold" {
  write_export(:first, "records")
  write_export(:second, "records/second")
  var folder = RecordFolder.new("records")
  for target in ["second/../second/stock.csv", "../records/second/stock.csv"] {
    link("records/stock.csv", target)
    folder.refresh()
    expect folder.records().map(sources) == [:first, :first, :second, :first]
  }

  link("records/stock.csv", "stock.csv")
  folder.refresh()
  expect folder.records() is none
}

// ## Writes that leave no trace

fn recalled_batches(edit folder: RecordFolder) -> List<Code>? {
  folder.refresh()
  records = try folder.records()
  batches: List<Code> = ["B1", "B2"]
  batches.filter(batch => {
    records.recalls.covers(Label { id: pack_id("1"), batch, expiry: date("2029-12-31") })
  })
}

fn version_at(name: Path) -> Version? { Version.of(try file_details.metadata(name, follow: true)) }

test "the recalls in use are those in the file's bytes, even if nothing else about it changes" {
  write_export(:first, "records")
  name: Path = if each(false, true) { "records/linked.csv" } else { "records/recalls.csv" }
  if name.display() != "records/recalls.csv" { link("records/recalls.csv", "linked.csv") }
  io.save(name, "product,batch\n{pack_gtin},B0\nEND OF FILE")
  version = version_at(name)

  // One that has an asterisk is unusable.
  batches: List<Code> = ["B1", "B2", "B*"]
  var folder = RecordFolder.new("records")
  for batch in [each(batches), each(batches), each(batches)] {
    Fs.files[name.display()] = copy "product,batch\n{pack_gtin},{batch}\nEND OF FILE".bytes
    expect version_at(name) == version
    expect recalled_batches(edit folder) == if batch == "B*" { none } else { [batch] }
  }
}
