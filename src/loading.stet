// Reads the word list and the recent file, and refuses them if they're of no use.
import cores
import io
import streams { LineReader }
import system
import ./lexicon { Lexicon }
import ./word_list { WordList }

pub type NoUsableWords = in_word_list | in_recent_file

pub NoUsableWords is Shown {
  fn text(self) -> LogLine {
    match self {
      :in_word_list => "the word list has no usable words"
      :in_recent_file => "the recent file has no usable words"
    }
  }
}

pub fn load_lexicon(words_file: Path, recent_file: Path?) -> Lexicon {
  words = read_and_warn(words_file)
  recent = if recent_file is some(file) { read_and_warn(file) } else { WordList {} }

  // There may be no recent words yet. But a file that has only unusable lines is in the wrong
  // format.
  if not recent.has_words() and not recent.unusable.is_empty() { fail NoUsableWords.in_recent_file }
  if not words.has_words() { fail NoUsableWords.in_word_list }
  Lexicon.new(words, recent)
}

fn read_and_warn(file: Path) -> WordList {
  list = read_list(file)
  if list.unusable.first() is some(first) {
    count = list.unusable.size
    Log.line("{file.display()}: lines that no grid could hold: {count}, first at line {first}")
  }

  list
}

type Source { file: io.Reader, lines: LineReader }

// A piece is some whole lines.
fn Source.next(edit self) -> List<u8>? {
  if not @lines.next(() => @file.next()) { return none }
  @lines.take_line_with_ending()
}

// Reads a piece at a time, so that all the cores share the work, and the whole text is never in
// memory.
fn read_list(path: Path, piece_size: Size = 128 * 1024) -> WordList {
  source = Source {
    file: io.reader(path),
    lines: LineReader.new_batching(system.no_limit, piece_size),
  }

  (list, _) = cores.fold_stream(
    source,
    Source.next,
    :in_order,
    WordList {},
    piece => word_list.parse(piece.utf8() else fail io.error(path, :not_utf8)),
    (edit whole, take part) => whole.append(part),
  )

  list
}
