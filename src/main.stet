// Starts the server, and answers each datagram until it's told to stop.
import cli
import cores
import io
import net
import serving
import tasks
import ./lexicon { Lexicon }
import ./loading
import ./responder { Responder, is_response }
import ./restarts { Attempt, FirstDatagram, Traffic }

// Nothing is sent except by the function that's proved to send right replies.
claim never uses Udp.reply except [answer_datagrams]

// No datagram is larger than this, so none is dropped for its size.
const max_datagram_size = 65_535

// Suggests crossword entries for a partly filled slot, over UDP.
data Options is cli.Cli {
  listen: net.Address,  // where editors send their requests
  words: cli.File,      // the word list, in UTF-8, with one entry on each line
  recent: cli.File?,    // the words that recent booklets have used, in the same format
}

// The socket was closed, though nobody told the server to stop.
data SocketFailed {}

SocketFailed is Shown {
  fn text(self) -> LogLine { "the socket failed" }
}

// Returns once it's canceled.
fn answer_datagrams(socket: net.Socket, listed: Lexicon, edit attempt: Attempt) {
  // All that's sent is a right reply to the latest datagram, and it goes to whoever sent that.
  claim before Udp.reply(_, to, bytes) {
    last Udp.receive(_, received, _) returned :ok(_, from)
      and to == from
      and is_response(bytes, listed, received)
  }

  // Receiving appends, so this is what makes `received` the latest datagram and nothing more.
  claim before Udp.receive(_, into, _) { into.is_empty() }

  var datagram = List<u8>(), responder = Responder.new(listed)

  // With this much room, receiving is twice as fast.
  if not attempt.is_frugal { datagram.reserve(max_datagram_size + 1) }
  loop {
    // The responder's claims are about its own lexicon, which is the one that was loaded.
    invariant identical(responder.listed, listed)

    datagram.clear()
    match Udp.receive(socket, edit datagram, max_datagram_size) {
      :ok(_, sender) => {
        attempt.note_datagram()
        if not responder.respond(datagram) { continue }

        // A reply that can't be sent is like one that's lost, and the editor will ask again.
        _ = Udp.reply(socket, sender, responder.reply)
      }
      :refused | :timed_out => {}
      :canceled => return
      :closed | :malformed => fail SocketFailed {}
    }
  }
}

// Each core has a socket of its own on the same port, and an editor always reaches the same one.
// Given port 0, they'd each pick a different port, so then there's just one.
fn serve_on_every_core(address: net.Address, listed: Lexicon) {
  with Traffic = FirstDatagram.new() {
    cores.each(if address.port.number() == 0 { 1 } else { cores.count() }, core => {
      socket = net.listen_udp(address.host, address.port)
      if core == 0 {
        port = LocalPort.of_socket(socket) else fail SocketFailed {}
        Console.line("listening on {address.line_with_port(port)} with {listed.word_count()} words")
      }

      restarts.keep_running((edit attempt) => answer_datagrams(socket, listed, edit attempt))
    })
  }
}

fn main() -> u8 {
  Options { listen, words, recent } = cli.read<Options>(
    "slot-words",
    reject_repeats: true,
  ) catch e {
    return cli.report(e)
  }

  listed = loading.load_lexicon(words.path(), recent?.path()) catch e { return io.report(2, "{e}") }

  _serving = serving.begin()
  tasks.cancel_when(
    () => serve_on_every_core(listen, listed),
    () => { _ = Signal.wait_for_term() },
  ) catch e {
    return io.report(1, "{e}")
  }

  0
}
