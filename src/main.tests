// These tests run the real main on a simulated disk, network and clock.
import server/scenarios { checkpoint, run_command, send_sigterm, udp_connect_to, write_bytes }

with scenarios

const customers_csv = "customer,min_shelf_life_days\n1001,0\n1002,180\n"

fn with_server(scenario: fn()) {
  scenarios.run(
    main,
    settings: ["--listen", "127.0.0.1:8090", "--records", "records"],
    files: [("records/customers.csv", customers_csv)],
    () => {
      udp_connect_to("scanner", 8090)
      scenario()
    },
  )
}

// Returns the reply, or nothing if none arrives within a second.
fn send(datagram: Str, scanner: Str = "scanner") -> Text {
  write_bytes(scanner, datagram, 1s).bytes().utf8_lossy()
}

test "a scan is held unless it's well formed and for a known customer" {
  with_server(() => {
    expect send("SCAN 1 1001") == "HOLD 1 bad-request\n"
    expect send("SCAN 2 9999 01") == "HOLD 2 unknown-customer\n"
    expect send("SCAN 3 1001 01") == "HOLD 3 not-in-stock\n"
  })
}

test "a datagram that isn't a request, or is too long, gets no reply" {
  with_server(() => {
    expect send("HOLD 1 bad-request\n") == ""
    expect send("SCAN 2 9999 ".pad_end(4097, '0')) == ""
    expect send("SCAN 3 9999 ".pad_end(4096, '0')) == "HOLD 3 unknown-customer\n"
  })
}

test "the server doesn't start without its records" {
  scenarios.run(main, autostart: false, () => {
    result = run_command("--listen 127.0.0.1:8090 --records nowhere")
    expect result.exit_code == 2 and result.stderr.contains("customers.csv")
  })
}

test "SIGTERM stops the server at once" {
  with_server(() => {
    since = checkpoint()
    send_sigterm()
    expect since.exit_codes() == [0] and checkpoint().at - since.at < 1000
  })
}
