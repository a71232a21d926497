// plot-whois --listen HOST:PORT --records FILE
//
// A WHOIS server (RFC 3912) for a cemetery's plots and burials.

import cli
import io
import net
import serving
import time
import server/config
import server/listener
import ./directory { Directory }
import ./lobby
import ./privacy
import ./records
import ./talk

// Visitors are answered from what `load` returned, and from nothing else.
claim before talk.handle_connection(_, cemetery, _) {
  any load(_) returned loaded { identical(cemetery, loaded) }
}

data Options is cli.Cli {
  listen: net.Address,  // where clients connect (WHOIS uses port 43)
  records: cli.File,    // the cemetery's records, in JSON
}

fn load(file: cli.File) -> Directory {
  // All of the file is parsed, and "the future" is judged by the clock's own date.
  claim before records.parse(bytes) {
    any io.read(_, _) returned contents { bytes == contents }
  }

  claim before privacy.publish(judged, day) {
    (any records.parse(_) returned parsed { judged == parsed })
      and (any Clock.now returned now { day == time.date(now) })
  }

  claim if succeeds {
    any privacy.publish(_, _) returned public { identical(result, Directory.new(public)) }
  }

  all = records.parse(io.read(file.path())) catch e {
    fail config.exit_error(2, "can't use {file}: {e}")
  }

  for at in records.overfull_plots(all) {
    Log.line("plots[{at}] needs to be corrected, since it has more interments than places")
  }

  today = time.date(Clock.now())
  for at, person in all.people {
    if privacy.standing(person, today) is :doubtful {
      Log.line("people[{at}] is treated as living, since its record of death is in doubt")
    } else if privacy.has_dates_out_of_order(person) {
      Log.line("people[{at}] needs to be corrected, since its death or burial is before its birth")
    }
  }

  Directory.new(privacy.publish(all, today))
}

// The exit code is 2 for a bad option or a bad file, and 1 for any other failure.
fn main() {
  Options { listen: address, records: file } = cli.read<Options>("plot-whois")
  cemetery = load(file)

  _serving = serving.begin()
  socket = net.listen(address.host, address.port)
  port = net.LocalPort.of_conn(socket) else panic("a listening socket has a port")
  Console.line("listening on {address.line_with_port(port)}")

  slot_count = talk.options.effective_max_connections()
  listener.serve_on(
    socket,
    talk.options,
    () => talk.accept(socket, slot_count),
    connection => {
      client = lobby.Client { socket: connection.socket, address: connection.source() }
      talk.handle_connection(edit connection, cemetery, client)
    },
    talk.send_goodbye,
  )
}
