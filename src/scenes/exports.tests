// Records that change while the server runs.
import io
import tasks
import server/scenarios { main_host, write_file }
import /src/helpers { fields_csv, pack_gtin }
import /src/main { with_server }
import ./support/depot { customers_csv, depot_files, scan_sound_case, unavailable }
import ./support/sample { c100, c200, c200_opens, c200_page, sample_files, scan_c200 }
import ./support/steps { contents_of, send, set_recalls, with_end_row, write_rows }

with scenarios

test "a recall counts from the next scan, and so does lifting it" {
  with_server(depot_files, () => {
    expect scan_sound_case() == "SHIP 1\n"
    set_recalls("{pack_gtin},B1")
    expect scan_sound_case().starts_with("OPEN 1 1 1\nrecalled ")

    // This version is the same size as the last.
    set_recalls("{pack_gtin},B2")
    expect scan_sound_case() == "SHIP 1\n"
  })
}

test "a change to a customer's shelf life, or to the field table, counts from the next scan" {
  with_server(depot_files, () => {
    write_rows("records/customers.csv", customers_csv.replace("1001,0", "1001,2000"))
    expect scan_sound_case() == "HOLD 1 short-dated\n"
    write_rows("records/fields.csv", fields_csv.replace("21,serial", "22,serial"))
    expect scan_sound_case() == "HOLD 1 unreadable unknown-field\n"
  })
}

test "a file that changes while it's being read isn't used" {
  with_server(depot_files, () => {
    set_recalls("")
    (reply, _) = tasks.all(scan_sound_case, () => {
      _ = tasks.sleep(10ms)
      set_recalls("{pack_gtin},B1")
    })

    expect reply == unavailable
    expect scan_sound_case().starts_with("OPEN 1 1 1\nrecalled ")
  })
}

test "a recall that's made while another file loads counts for the scan that's waiting" {
  path = "records/{each("stock", "fields", "customers")}.csv"
  with_server(depot_files, () => {
    write_file(path, contents_of(path))
    (reply, _) = tasks.all(scan_sound_case, () => {
      _ = tasks.sleep(10ms)
      set_recalls("{pack_gtin},B1")
    })

    expect reply.starts_with("OPEN 1 1 1\nrecalled ")
  })
}

test "whatever the disk or the network does, a newly recalled pack doesn't ship" {
  with_server(depot_files, () => {
    set_recalls("{pack_gtin},B1")
    replies = simulate(() => [scan_sound_case(), scan_sound_case()])
    expect not replies.any(reply => reply.contains("SHIP"))
  })
}

fn rename_in(name: Str, file: [u8]) {
  main_host().run_function(() => {
    io.save("records/{name}.csv", file, durable: false) catch e { panic("{e}") }
  })
}

// Returns the reply to `request`, which is sent halfway through an export that has no C200 and no
// recalls.
fn send_during_the_later_export(request: Str) -> Text {
  pause = each(2ms, 10ms, 30ms)
  expect scan_c200() == c200_opens
  stock = contents_of("records/stock.csv").lines().filter(row => not row.contains("C20")).join("\n")
  for name in ["customers", "fields"] { rename_in(name, contents_of("records/{name}.csv")) }

  (reply, _) = tasks.all(
    () => send(request),
    () => {
      _ = tasks.sleep(pause)
      rename_in("stock", stock)
      rename_in("recalls", with_end_row("product,batch,notice"))
    },
  )

  reply
}

const gone = "HOLD t not-in-stock\n"

test "a request during an export gets the old records' answer or the new ones'" {
  (request, old_answer) =
    each(("SCAN t 1002", "{c200_opens}"), ("LIST t 1002 start", c200_page.join("\n") + "\n"))
  with_server(sample_files, () => {
    reply = send_during_the_later_export("{request} {c200}")
    expect reply == old_answer or reply == gone
    expect scan_c200() == gone

    for (path, file) in sample_files { write_file(path, file) }
    expect scan_c200() == c200_opens
  })
}

test "a sound case ships during an export" {
  with_server(sample_files, () => {
    expect send_during_the_later_export("SCAN t 1002 {c100}") == "SHIP t\n"
  })
}
