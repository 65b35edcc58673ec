// A scene runs the real main on a simulated disk, network and clock. Those here are about whom the
// server answers, and how it starts and stops. The other subjects each have a file in scenes/.
import net { fake_sender }
import server/scenarios { checkpoint, run_command, send_sigterm, udp_connect_to }
import ./helpers { date, moment }
import ./scenes/support/depot { case_barcode, depot_files, scan_sound_case }
import ./scenes/support/steps { send }

with scenarios

const usual_options: List<Str> = ["--listen", "127.0.0.1:8090", "--records", "records"]

// Runs `scenario` against a server that starts with `files` in the folder records/.
pub fn with_server(files: [(Str, [u8])], options: [Str] = [], scenario: fn()) {
  scenarios.run(main, settings: usual_options + options, files: files, () => {
    udp_connect_to("scanner", 8090)
    scenario()
  })
}

test "the date is Morocco's, which was an hour ahead of UTC in the summer of 2026" {
  expect date_in_morocco(moment("2026-06-30T23:30:00Z")) == date("2026-07-01")
}

// ## Who gets a reply

test "a datagram that isn't a request, or is too long, gets no reply" {
  with_server(depot_files, () => {
    expect send("HOLD 1 bad-request\n") == ""
    expect send("SCAN 2 9999 ".pad_end(4097, '0')) == ""
    expect send("SCAN 3 9999 ".pad_end(4096, '0')) == "HOLD 3 unknown-customer\n"
  })
}

test "only a sender in one of the scanners' networks is answered" {
  (networks, reply) = each(("10.20.0.0/24", ""), ("10.20.0.0/24,127.0.0.1/32", "SHIP 1\n"))
  with_server(depot_files, ["--scanners", networks], () => {
    expect scan_sound_case() == reply
    expect send("LIST 1 1001 start {case_barcode("sound")}") == reply
  })
}

// A network on which every datagram seems to come from `seeming`.
type Disguise { seeming: net.Peer, real: net.Peer? = none }

Disguise is Udp {
  forward listen,
    connect,
    connect_public,
    write,
    write_all,
    send,
    send_public,
    receive_now,
    reply_all,
    close

  fn receive(edit self, socket: net.Socket, edit into: List<u8>, max_bytes: Int) -> Udp.receive {
    received = Udp.receive(socket, edit into, max_bytes)
    :ok(size, sender) = received else return received
    @real = sender
    :ok(size, @seeming)
  }

  fn reply(self, socket: net.Socket, _to: net.Peer, bytes: [u8]) -> Udp.reply {
    Udp.reply(socket, @real else panic("a reply follows a datagram"), bytes)
  }
}

fn expect_by_default(address: Str, reply: Str) {
  seeming = fake_sender((addr.parse(address) else panic("not an address")).bytes(), 5000)
  scenarios.run(
    () => with Udp = Disguise { seeming } { main() },
    settings: usual_options,
    files: depot_files,
    () => {
      udp_connect_to("scanner", 8090)
      expect scan_sound_case() == reply
    },
  )
}

test "by default, a public address gets no reply" {
  // Most of these are next to a private network.
  address = each(
    "8.8.8.8",
    "9.255.255.255",
    "11.0.0.0",
    "126.255.255.255",
    "128.0.0.0",
    "172.15.255.255",
    "172.32.0.0",
    "192.167.255.255",
    "192.169.0.0",
    "::ffff:8.8.8.8",
    "64:ff9b::10.0.0.1",
    "2001:4860:4860::8888",
    "fbff:ffff::1",
    "fe00::",
  )
  expect_by_default(address, "")
}

test "by default, all of each private network is answered" {
  address = each(
    "10.0.0.0",
    "10.255.255.255",
    "127.255.255.255",
    "172.16.0.0",
    "172.31.255.255",
    "192.168.0.0",
    "192.168.255.255",
    "::ffff:10.0.0.1",
    "::1",
    "fc00::",
    "fdff:ffff::1",
  )
  expect_by_default(address, "SHIP 1\n")
}

test "each default network is loopback or private from end to end" {
  for network in addr.parse_nets(private_networks) {
    expect network.first.scope() is :loopback | :private
    expect network.last().scope() == network.first.scope()
  }
}

// ## Starting and stopping

test "the server doesn't start with a mistyped network" {
  scenarios.run(main, autostart: false, () => {
    result = run_command("--listen 127.0.0.1:8090 --records records --scanners 10.20.0/24")
    expect result.exit_code == 2 and result.stderr.contains("10.20.0/24")
  })
}

test "the server doesn't start with no network to answer" {
  networks = each("", ",", " ")
  scenarios.run(main, autostart: false, files: depot_files, () => {
    result = run_command("--listen 127.0.0.1:8090 --records records --scanners '{networks}'")
    expect result.exit_code == 2 and result.stderr.contains("--scanners")
  })
}

test "the server doesn't start without its records" {
  scenarios.run(main, autostart: false, () => {
    result = run_command("--listen 127.0.0.1:8090 --records nowhere")
    expect result.exit_code == 2 and result.stderr.contains("fields.csv")
  })
}

test "SIGTERM stops the server at once" {
  with_server(depot_files, () => {
    since = checkpoint()
    send_sigterm()
    expect since.exit_codes() == [0] and checkpoint().at - since.at < 1000
  })
}
