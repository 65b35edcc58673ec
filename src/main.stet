// carton-scan --listen HOST:PORT --records FOLDER
//
// A UDP server that tells a packer's scanner whether a carton may ship.
import cli
import io
import net
import serving
import tasks
import ./customers { Customers }
import ./protocol { Request }

data Options is cli.Cli {
  listen: net.Address,  // where scanners send their datagrams
  records: cli.File,    // the folder of CSV files
}

fn answer(customers: Customers, request: Request) -> Text {
  scan = request.scan else return "HOLD {request.tag} bad-request\n"
  if customers.min_shelf_life_of(scan.customer) is none {
    return "HOLD {request.tag} unknown-customer\n"
  }

  "HOLD {request.tag} not-in-stock\n"
}

// Answers scans in the order that they arrive, until it's canceled or the socket fails.
fn serve(socket: net.Socket, customers: Customers) {
  loop {
    var datagram = List<u8>()
    match Udp.receive(socket, edit datagram, protocol.max_request_size) {
      :ok(_, sender) => {
        request = protocol.parse_request(datagram) else continue

        // A scanner that gets no reply sends its scan again.
        _ = Udp.reply(socket, sender, answer(customers, request))
      }
      :refused | :timed_out => {}
      :closed | :canceled | :malformed => return
    }
  }
}

// The exit code is 0 after SIGTERM, 2 for a bad option or bad records, and otherwise 1.
fn main() -> u8 {
  options = cli.read<Options>("carton-scan") catch e { return cli.report(e) }
  customers = Customers.parse(io.read_text("{options.records.path()}/customers.csv")) catch e {
    return io.report(2, "customers.csv: {e}")
  }

  _serving = serving.begin()
  socket = net.listen_udp(options.listen.host, options.listen.port)
  Console.line("listening on {options.listen}")
  was_told_to_stop = tasks.cancel_when(
    () => {
      serve(socket, customers)
      tasks.is_canceled()
    },
    () => { _ = Signal.wait_for_term() },
  )
  if was_told_to_stop { 0 } else { io.report(1, "the socket failed") }
}
