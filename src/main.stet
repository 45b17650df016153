// Starts the server, and answers each datagram until it's told to stop.
import cli
import io
import net
import serving
import tasks
import ./protocol

// No datagram is larger than this, so none is dropped for its size.
const max_datagram_size = 65_535

// Suggests crossword entries for a partly filled slot, over UDP.
data Options is cli.Cli {
  listen: net.Address,  // where editors send their requests
}

data Datagram { sender: net.Peer, bytes: List<u8> }

fn next_datagram(socket: net.Socket) -> tasks.Next<Datagram> {
  var bytes = List<u8>()
  match Udp.receive(socket, edit bytes, max_datagram_size) {
    :ok(_, sender) => :ok(Datagram { sender, bytes })
    :refused | :timed_out => :not_yet
    :closed | :canceled | :malformed => :done
  }
}

fn answer(socket: net.Socket, datagram: Datagram) {
  reply = protocol.respond(datagram.bytes) else return

  // A reply that can't be sent is like one that's lost on the way, and the editor will ask again.
  _ = Udp.reply(socket, datagram.sender, reply)
}

// Each datagram has a task of its own, so a panic loses only one reply. Returns true if it was
// canceled, and false if the socket failed.
fn serve(socket: net.Socket) -> Bool {
  tasks.workers<Datagram>(
    limits: tasks.request_limits,
    () => next_datagram(socket),
    datagram => answer(socket, datagram),
  )
  tasks.is_canceled()
}

fn main() -> u8 {
  Options { listen } = cli.read<Options>("slot-words") catch e { return cli.report(e) }
  _serving = serving.begin()
  socket = net.listen_udp(listen.host, listen.port) catch e { return io.report(1, "{e}") }
  Console.line("listening on {listen}")
  was_told_to_stop = tasks.cancel_when(() => serve(socket), () => { _ = Signal.wait_for_term() })
  if was_told_to_stop { 0 } else { io.report(1, "the socket failed") }
}
