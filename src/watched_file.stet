// A file, and what it says right now.
//
// settings.on_reload would keep the last good version in use, both until its next check and when
// the new one can't be read. Either would clear a pack that has just been recalled.
import file_details
import io
import system { FileTime }
import tasks
import unix

// Longer than a tick of the disk's clock, so that any write after a read changes the file's time.
pub const settling_time = 20ms

// A file that's replaced during that wait is opened again, but a scan can't wait forever.
const max_tries = 5

// What tells one version of a file from the next. A writer can put `modified` back, and a disk
// reuses inodes, but only the system can set `changed`.
pub data Version { size: Int, modified: FileTime, changed: FileTime, device: Int, inode: Int }

pub fn Version.of(file: unix.Metadata) -> Version {
  Version {
    size: file.size,
    modified: file.modified,
    changed: file.changed,
    device: file.device,
    inode: file.inode,
  }
}

// All that a file is compared with, to tell whether it has changed since it was read.
pub data Snapshot { version: Version, bytes: List<u8>? }

pub type WatchedFile<T> {
  path: Path,
  name: Text,  // the last part of `path`
  pub readonly keeps_bytes: Bool,
  pub readonly last_read: Snapshot? = none,  // none if the last read failed
  pub readonly contents: T? = none,          // none if that read or its parsing failed
  logged_problem: Text? = none,
}
  claim if @last_read is some(snapshot) { (snapshot.bytes is not none) == @keeps_bytes }

// A write through a memory map may leave a file's version as it was. `keeps_bytes` catches that, at
// the cost of reading the file at every check.
pub fn WatchedFile.new<T: Owned>(path: Path, keeps_bytes: Bool = false) -> WatchedFile<T> {
  name = path.name() else panic("a file's path ends with its name")
  WatchedFile { path, name: "{name}", keeps_bytes }
}

// Reads the file again if it has changed. A read that fails is tried again at the next refresh, but
// a version that doesn't parse isn't.
pub fn WatchedFile.refresh<T: Owned, E: Shown>(edit self, parse: fn(Str) -> T fails E) {
  // What the file said before is only kept if it's unchanged.
  claim if @contents is some(contents) {
    (WatchedFile.is_unchanged returned true and identical(self, old self))
      or any read_whole(path) returned (version, bytes) {
        path == @path
          and @last_read is some(snapshot)
          and version == snapshot.version
          and (bytes == snapshot.bytes or not @keeps_bytes)
          and bytes.utf8() is some(text)
          and identical(contents, parse(text))
      }
  }

  // A file that can be read and parsed is used.
  claim every read_whole(_) returned whole {
    if whole.1.utf8() is some(text) and parse(text) succeeds { @contents is not none }
  }

  if @is_unchanged() { return }

  @contents = none
  @last_read = none
  (version, bytes) = read_whole(@path) catch e { return @log_problem("{e.reason}") }
  @last_read = Snapshot { version, bytes: if @keeps_bytes { bytes } else { none } }
  text = bytes.utf8() else return @log_problem("it isn't UTF-8")
  @contents = parse(text) catch e { return @log_problem("{e}") }
  @logged_problem = none
  Log.line("loaded {@path.display()}")
}

pub fn WatchedFile.is_unchanged<T: Owned>(self) -> Bool {
  claim if result {
    @last_read?.version is some(parsed)
      and any file_details.metadata(path, follows_links) returned some(now) {
        path == @path
          and follows_links
          and (now.size, now.modified, now.changed)
            == (parsed.size, parsed.modified, parsed.changed)
          and (now.device, now.inode) == (parsed.device, parsed.inode)
      }
  }

  claim if result and @keeps_bytes {
    any io.File.read_all(file, _) returned bytes {
      file.name == @path.display() and @last_read is some(snapshot) and bytes == snapshot.bytes
    }
  }

  snapshot = @last_read else return false

  // Whatever is wrong, the read that follows will report it.
  found = file_details.metadata(@path, follow: true) catch _ { return false }
  if found is not some(metadata) or Version.of(metadata) != snapshot.version { return false }
  bytes = snapshot.bytes else return true
  has_bytes(@path, snapshot.version, bytes) catch _ { false }
}

fn has_bytes(path: Path, version: Version, bytes: [u8]) -> Bool fails io.Error {
  // The path may have come to lead to another file.
  file = io.open(path)
  Version.of(file_details.metadata_of(file)) == version and file.read_all() == bytes
}

pub data NamedVersion { name: Str, version: Version? }

// The file's name in its folder, and the version that was last read.
pub fn WatchedFile.named_version<T: Owned>(self) -> NamedVersion {
  NamedVersion { name: @name, version: @last_read?.version }
}

fn WatchedFile.log_problem<T: Owned>(edit self, problem: Str) {
  if @logged_problem == problem { return }
  @logged_problem = problem
  Log.line("can't use {@path.display()}: {problem}")
}

spec fn is_own_name(name: Path, file: io.File) -> Bool {
  any file_details.metadata(path, follows_links) returned some(named) {
    path == name
      and not follows_links
      and any file_details.metadata_of<io.File>(described) returned opened {
        described == file and named.is_same_file(opened)
      }
  }
}

// Fails if the file is being written, since one that's half overwritten can still have its end row.
fn read_whole(path: Path) -> (Version, List<u8>) fails io.Error {
  // The system is asked about the very file that's read, and not a link to it or its replacement.
  claim before io.File.read_all(reading, _) {
    any io.is_open_for_writing(asked) returned is_open {
      is_open != true and is_own_name(asked, reading)
    }
  }

  // A name can change hands at any time, so it's checked once the system has answered.
  claim before file_details.metadata(name, _) { last io.is_open_for_writing(name) returned _ }

  var problem = io.error(path, :changed)
  for _ in 0..max_tries {
    match take attempt_to_read(path) {
      :whole(version, bytes) => return (version, bytes)
      :try_again(error) => if error is some(latest) { problem = latest }
    }
  }

  fail problem
}

// Another try may work if the path came to lead elsewhere, which the system may report as an error.
type Attempt = whole(Version, List<u8>) | try_again(io.Error?)

fn attempt_to_read(path: Path) -> Attempt fails io.Error {
  // A version from after the read could be that of a later write, which would then go unnoticed.
  claim before file_details.metadata_of(_) { io.File.read_all never called }

  {
    file = io.open(path)
    file.fail_if_changed(() => {
      // This comes before the wait, so that any write after the read has a later time.
      opened = file_details.metadata_of(file)
      if tasks.sleep(settling_time) is not :woke { fail io.error(path, :canceled) }

      // The system only answers for a name that's no link. This one is asked about, but never read.
      name = system.any_path(io.real_path(path))
      has_writer = io.is_open_for_writing(name)
      named = file_details.metadata(name, follow: false)
      if named is not some(found) or not found.is_same_file(opened) {
        return Attempt.try_again(none)
      }

      if has_writer == true { fail io.error(path, :busy) }
      Attempt.whole(Version.of(opened), file.read_all())
    })
  } catch e {
    // If a link is turned while it's being followed, the file can seem gone or out of bounds.
    if e.reason is :missing | :denied { :try_again(e) } else { fail e }
  }
}
