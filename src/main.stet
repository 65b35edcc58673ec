// carton-scan --listen HOST:PORT --records FOLDER [--scanners NETWORKS]
//
// A UDP server that tells a packer's scanner whether a carton may ship.
must only panic explicitly

import addr
import cli
import io
import net
import serving
import tasks
import time
import tzdata
import zone
import ./barcode
import ./fitness { Criteria }
import ./protocol { Query, Request }
import ./records { RecordFolder, Records }
import ./verdict { Verdict }

// Only `serve` replies, and only to the networks that --scanners lists.
claim never uses Udp.reply except [serve]

claim before serve(_, scanners, _) {
  any cli.read<Options>(_, _, _, _, _) returned options {
    addr.parse_nets(options.scanners) returns listed and listed == scanners
  }
}

// A day begins and ends by the warehouse's clocks, however the machine is set up.
const morocco: zone.Zone = tzdata.load("Africa/Casablanca") else panic("tzdata has every zone")

const private_networks = "127.0.0.0/8,10.0.0.0/8,172.16.0.0/12,192.168.0.0/16,::1/128,fc00::/7"

data Options is cli.Cli {
  listen: net.Address,                // where scanners send their datagrams
  records: cli.File,                  // the folder of CSV files
  scanners: Text = private_networks,  // the networks to answer, with commas between them
}

fn date_in_morocco(moment: Moment) -> time.Date { morocco.to_local(moment).date }

fn judge_query(records: Records, query: Query, today: time.Date) -> Verdict {
  spec shelf_life = records.customers.min_shelf_life_of(query.order.customer)

  // Only `verdict.judge` can clear a carton, and it's given this customer's shelf life and this
  // request's delivery date.
  claim if result is not :hold(_) {
    shelf_life is not none and barcode.parse(records.fields, query.barcode, today) succeeds
  }

  // Whenever the customer is known and the barcode can be read, its verdict stands.
  claim if shelf_life is some(days)
      and barcode.parse(records.fields, query.barcode, today) returns scanned {
    result == verdict.judge(records.stock, scanned, Criteria {
      recalls: records.recalls,
      today,
      min_shelf_life: days,
      delivery: query.order.delivery,
    })
  }

  min_shelf_life =
    records.customers.min_shelf_life_of(query.order.customer) else return :hold(:unknown_customer)
  scanned = barcode.parse(records.fields, query.barcode, today) catch e {
    return :hold(:unreadable(e))
  }

  verdict.judge(records.stock, scanned, Criteria {
    recalls: records.recalls,
    today,
    min_shelf_life,
    delivery: query.order.delivery,
  })
}

fn answer(edit folder: RecordFolder, request: Request) -> Text {
  // The files and then the clock are read for each scan, since loading can last past midnight.
  claim if request.query is not none {
    any RecordFolder.refresh(refreshed) returned _ { identical(refreshed, folder) }
  }

  claim before Clock.now() { RecordFolder.refresh returned _ }

  // The reply has this request's tag, and the verdict on its carton by those files on that day.
  claim match (request.query, folder.records()) {
    (none, _) => result == protocol.reply(request.tag, :hold(:bad_request))
    (_, none) => result == protocol.reply(request.tag, :hold(:records_unavailable))
    (some(query), some(records)) => any Clock.now() returned now {
      result == protocol.reply(
        request.tag,
        judge_query(records, query, morocco.to_local(now).date),
        query.verb,
      )
    }
  }

  query = request.query else return protocol.reply(request.tag, :hold(:bad_request))
  folder.refresh()
  records = folder.records() else return protocol.reply(request.tag, :hold(:records_unavailable))
  protocol.reply(request.tag, judge_query(records, query, date_in_morocco(Clock.now())), query.verb)
}

// A reply can be many times the size of its request. If any sender got one, a forged address could
// aim a flood of them at a stranger.
fn is_scanner(sender: net.Peer, scanners: [addr.Net]) -> Bool {
  claim result
    == (sender.endpoint() is some(endpoint)
      and any network in scanners { network.contains(endpoint.address) })

  sender.endpoint() is some(endpoint)
    and scanners.any(network => network.contains(endpoint.address))
}

// Answers scans in the order that they arrive, until it's canceled or the socket fails.
fn serve(socket: net.Socket, scanners: [addr.Net], edit folder: RecordFolder) {
  proved require not scanners.is_empty()

  // A reply only goes to a scanner, and to the one that sent the latest datagram.
  claim before Udp.reply(_, to, _) {
    is_scanner(to, scanners) and last Udp.receive returned :ok(_, sender) and to == sender
  }

  // It's the answer to that datagram, and not to an earlier one.
  claim before Udp.receive(_, buffer, _) { buffer.is_empty() }
  claim before answer(_, request) {
    last Udp.receive(_, datagram, _) returned :ok(_, _)
      and protocol.parse_request(datagram) == request
  }

  claim before Udp.reply(_, _, bytes) { last answer returned text and bytes == text.bytes }
  claim before Udp.reply(_, _, _) {
    after Udp.receive(_, _, _) returned _ { answer returned _ }
  }

  // No datagram stops the server, and nor does a scanner that has gone away.
  claim last Udp.receive returned :closed | :canceled | :malformed

  loop {
    var datagram = List<u8>()
    match Udp.receive(socket, edit datagram, protocol.max_request_size) {
      :ok(_, sender) => {
        if not is_scanner(sender, scanners) { continue }
        request = protocol.parse_request(datagram) else continue

        // A scanner that gets no reply sends its scan again.
        _ = Udp.reply(socket, sender, answer(edit folder, request))
      }
      :refused | :timed_out => {}
      :closed | :canceled | :malformed => return
    }
  }
}

// The exit code is 0 after SIGTERM, 2 for a bad option or bad records, and otherwise 1.
fn main() -> u8 {
  options = cli.read<Options>("carton-scan") catch e { return cli.report(e) }
  scanners = addr.parse_nets(options.scanners) catch e {
    return io.report(2, "--scanners: {e.entry} isn't a network, such as 10.20.0.0/24")
  }

  if scanners.is_empty() {
    return io.report(2, "--scanners needs a network, such as 10.20.0.0/24")
  }

  var folder = RecordFolder.new(options.records.path())
  folder.refresh()
  if not folder.has_every_file() { return 2 }

  _serving = serving.begin()
  socket = net.listen_udp(options.listen.host, options.listen.port)
  Console.line("listening on {options.listen}")
  was_told_to_stop = tasks.cancel_when(
    () => {
      serve(socket, scanners, edit folder)
      tasks.is_canceled()
    },
    () => { _ = Signal.wait_for_term() },
  )
  if was_told_to_stop { 0 } else { io.report(1, "the socket failed") }
}
