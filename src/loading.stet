// Reads a list's file a piece at a time, so that all the cores share the work, and the whole text
// is never in memory.
import cores
import io
import streams { LineReader }
import system
import ./word_list { WordList }

type Source { file: io.Reader, lines: LineReader }

// A piece is some whole lines.
fn Source.next(edit self) -> List<u8>? {
  if not @lines.next(() => @file.next()) { return none }
  @lines.take_line_with_ending()
}

pub fn read_list(path: Path, piece_size: Size = 128 * 1024) -> WordList {
  source = Source {
    file: io.reader(path),
    lines: LineReader.new_batching(system.no_limit, piece_size),
  }

  (list, _) = cores.fold_stream(
    source,
    Source.next,
    :in_order,
    WordList {},
    piece => word_list.parse(piece.utf8() else fail io.error(path, :not_utf8)),
    (edit whole, take part) => whole.append(part),
  )

  list
}
