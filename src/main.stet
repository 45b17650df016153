// Starts the server, and answers each datagram until it's told to stop.
import cli
import io
import net
import serving
import tasks
import ./lexicon { Lexicon }
import ./protocol
import ./word_list { WordList }

// No datagram is larger than this, so none is dropped for its size.
const max_datagram_size = 65_535

// Suggests crossword entries for a partly filled slot, over UDP.
data Options is cli.Cli {
  listen: net.Address,  // where editors send their requests
  words: cli.File,      // the word list, in UTF-8, with one entry on each line
  recent: cli.File?,    // the words that recent booklets have used, in the same format
}

data Datagram { sender: net.Peer, bytes: List<u8> }

fn next_datagram(socket: net.Socket) -> tasks.Next<Datagram> {
  var bytes = List<u8>()
  match Udp.receive(socket, edit bytes, max_datagram_size) {
    :ok(_, sender) => :ok(Datagram { sender, bytes })
    :refused | :timed_out => :not_yet
    :closed | :canceled | :malformed => :done
  }
}

fn answer(socket: net.Socket, listed: Lexicon, datagram: Datagram) {
  reply = protocol.respond(listed, datagram.bytes) else return

  // A reply that can't be sent is like one that's lost on the way, and the editor will ask again.
  _ = Udp.reply(socket, datagram.sender, reply)
}

// Each datagram has a task of its own, so a panic loses only one reply. Returns true if it was
// canceled, and false if the socket failed.
fn serve(socket: net.Socket, listed: Lexicon) -> Bool {
  tasks.workers<Datagram>(
    limits: tasks.request_limits,
    () => next_datagram(socket),
    datagram => answer(socket, listed, datagram),
  )
  tasks.is_canceled()
}

fn load_lexicon(words: Path, recent: Path?) -> Lexicon {
  Lexicon.new(read_list(words), if recent is some(file) { read_list(file) } else { WordList {} })
}

fn read_list(file: Path) -> WordList {
  list = word_list.parse(io.read_text(file))
  warn_of_unusable(file, list.unusable)
  list
}

fn warn_of_unusable(file: Path, line_numbers: [Int]) {
  first = line_numbers.first() else return
  Log.line(
    "{file.display()}: lines that no grid could hold: {line_numbers.size}, first at line {first}"
  )
}

fn main() -> u8 {
  Options { listen, words, recent } = cli.read<Options>("slot-words") catch e {
    return cli.report(e)
  }

  listed = load_lexicon(words.path(), recent?.path()) catch e { return io.report(2, "{e}") }
  if listed.word_count() == 0 { return io.report(2, "the word list has no usable words") }

  _serving = serving.begin()
  socket = net.listen_udp(listen.host, listen.port) catch e { return io.report(1, "{e}") }
  port = LocalPort.of_socket(socket) else return io.report(1, "the socket failed")
  Console.line("listening on {listen.line_with_port(port)} with {listed.word_count()} words")
  was_told_to_stop =
    tasks.cancel_when(() => serve(socket, listed), () => { _ = Signal.wait_for_term() })
  if was_told_to_stop { 0 } else { io.report(1, "the socket failed") }
}
