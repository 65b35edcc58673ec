import file_details
import sim
import system { FakeDisk, FileTime }

with Fs, Disk, FileInfo, FileControl = FakeDisk.new()

const long_ago = FileTime.from_seconds(1_000_000_000)

data NotANumber {}

NotANumber is Shown {
  fn text(self) -> Text { "it isn't a number" }
}

fn current_number(edit file: WatchedFile<Int>) -> Int? {
  file.refresh(text => text.to_int() else fail NotANumber {})
  file.contents
}

// Writes in place and puts the time back, as `cp -p` does.
fn write_backdated(path: Path, text: Str) {
  io.open_to_write(path).write_at(0, text)
  file_details.set_times(path, long_ago, long_ago)
}

test "a version of the same size and time counts, whether it's renamed or copied into place" {
  write_backdated("watched", "1")
  var file = WatchedFile.new<Int>("watched")
  expect current_number(edit file) == 1

  if each("renamed", "copied") == "renamed" {
    write_backdated("draft", "2")
    io.rename("draft", "watched")
  } else {
    write_backdated("watched", "2")
  }

  expect current_number(edit file) == 2
}

test "a link that's turned to a file which only differs by its inode counts" {
  write_backdated("first", "1")
  write_backdated("second", "2")
  file_details.make_symlink("first", "watched")
  var file = WatchedFile.new<Int>("watched")
  expect current_number(edit file) == 1

  io.remove("watched")
  file_details.make_symlink("second", "watched")
  expect current_number(edit file) == 2
}

test "a file that hasn't changed isn't read again, whether or not it parsed" {
  text = each("1", "one")
  io.save("watched", text)
  var file = WatchedFile.new<Int>("watched")
  expect current_number(edit file) == text.to_int()

  // A read would have waited for the file to settle.
  began = Clock.monotonic()
  expect current_number(edit file) == text.to_int()
  expect Clock.monotonic() - began < settling_time
}

test "whichever call of the disk fails, the old version isn't used, and the next refresh recovers" {
  var file = WatchedFile.new<Int>("watched"), was_used = List<Bool>()
  for good_calls in 0..20 {
    io.save("watched", "{good_calls}")
    Disk.failing_calls = [good_calls]
    number = current_number(edit file)
    expect number is none or number == good_calls
    was_used.push(number is not none)

    Disk.failing_calls = []
    expect current_number(edit file) == good_calls
  }

  // The faults were felt, and went on past a refresh's last call.
  expect was_used.has(false) and was_used.last() == true
}

test "a file isn't used while its writer has it open, and is once that has closed it" {
  io.save("watched", "1")
  var file = WatchedFile.new<Int>("watched")
  expect current_number(edit file) == 1

  writer = io.open_to_write("watched")
  writer.write_at(0, "23")
  expect current_number(edit file) is none

  writer.close()
  expect current_number(edit file) == 23
}

test "a file that's reached through a link isn't used while its writer has it open" {
  writer = io.open_to_write("target")
  writer.write_at(0, "2")
  file_details.make_symlink("target", "watched")
  var file = WatchedFile.new<Int>("watched")
  expect current_number(edit file) is none

  writer.write_at(1, "3")
  writer.close()
  expect current_number(edit file) == 23
}

test "a half-written file isn't used just because a whole one takes its name" {
  writer = io.open_to_write("watched")
  writer.write_at(0, "2")
  var file = WatchedFile.new<Int>("watched")
  (number, _) = tasks.all(
    () => current_number(edit file),
    () => {
      _ = tasks.sleep(settling_time / 2)
      io.save("watched", "45")
    },
  )

  expect number == 45
  writer.close()
}

// Has "watched" lead to the file `target`.
fn lead_to(target: Path, route: Str) {
  match route {
    "rename" => io.rename(target, "next")
    "hard link" => file_details.make_hard_link(target, "next")
    "link" => file_details.make_symlink(target, "next")
    "absolute link" => file_details.make_symlink(system.any_path(io.real_path(target)), "next")
    else => {
      file_details.make_symlink(target, "{target}-link")
      file_details.make_symlink("{target}-link", "next")
    }
  }

  io.rename("next", "watched")
}

test "however a file is reached, and whatever becomes of its name, it's only used whole" {
  // Each event takes several calls of the disk, which all have to fall within the wait.
  sim.set_max_delay(0ms)
  route = each("rename", "hard link", "link", "absolute link", "two links")
  event = each("nothing", "replaced", "replaced behind the links", "removed")
  is_whole = each(true, false)

  writer = io.open_to_write("first")
  writer.write_at(0, "2")
  if is_whole { io.save("first", "23") }
  lead_to("first", route)

  var file = WatchedFile.new<Int>("watched")
  (number, _) = tasks.all(
    () => current_number(edit file),
    () => {
      _ = tasks.sleep(settling_time / 2)
      match event {
        "replaced" => {
          io.save("second", "45")
          lead_to("second", route)
        }
        "replaced behind the links" => io.save("watched", "45")
        "removed" => io.remove("watched")
        else => {}
      }
    },
  )

  expected: Int? = match event {
    "nothing" => if is_whole { 23 } else { none }
    "removed" => none
    else => 45
  }

  expect number == expected
  expect current_number(edit file) == expected
  writer.close()
}

test "a file that's replaced during every wait is given up on, and is used once that stops" {
  io.save("watched", "0")
  var file = WatchedFile.new<Int>("watched")
  number = tasks.cancel_when(
    () => current_number(edit file),
    () => {
      while tasks.sleep(1ms) is :woke {
        io.save("watched", "1", durable: false) catch _ {}
      }
    },
  )

  expect number is none
  expect current_number(edit file) == 1
}
