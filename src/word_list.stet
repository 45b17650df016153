// Reads a word list's lines into rows of glyphs, with a pile of rows for each length.
import masks
import unicode
import ./glyphs { Glyph, irregular, letter_bits, line_end, spelled_elsewhere }
import ./grid { max_side }
import ./letters { alphabet_size }

// The entries of one length, in the list's order. A word may be here more than once.
pub data Pile {
  // The entries' glyphs, end to end.
  glyphs: List<Glyph> = [],
  // The text of each entry that's spelled elsewhere, by where it starts in `glyphs`.
  texts: Map<Size, Text> = Map(),
}

pub data WordList {
  piles: List<Pile> = List.filled(max_side + 1, Pile {}),
  line_feeds: Size = 0,
  // The numbers of the lines that no grid could hold.
  unusable: List<Int> = [],
}

pub fn parse(text: Str) -> WordList { parse_lines(text.trim_prefix("\u{feff}")) }

// Reads whole lines from past the start of a list, where there can be no byte-order mark.
pub simd fn parse_lines(text: Str) -> WordList {
  // The padding lets the loop read whole blocks, and copy a fixed number of glyphs for each word.
  var encoded = glyphs.encode(text)
  size = encoded.size
  encoded.grow_by(64, 0)

  var list = WordList {}, lines = LineFinder { rest: text }
  var start = 0, line = 0, is_regular = true
  for block in 0..size by 64 {
    bytes = encoded[block..block + 64]
    var stops = masks.bitmask_x64(k => bytes[k] & 31 >= alphabet_size)
    while stops != 0 {
      end = block + masks.first_set_bit(stops)
      stops = masks.clear_first_set_bit(stops)
      if encoded[end] == irregular {
        is_regular = false
        continue
      }

      length = end - start
      if not is_regular or encoded[end] != line_end or length > max_side {
        list.add_irregular(lines.find(line), line + 1)
      } else if length > 0 {
        edit pile = list.piles[length].glyphs
        pile.extend(encoded[start..start + max_side])
        pile.truncate(pile.size - max_side + length)
      }

      (start, line, is_regular) = (end + 1, line + 1, true)
    }
  }

  list.line_feeds = line - 1
  list
}

// Adds the lines that follow this list's last line feed.
pub fn WordList.append(edit self, take next: WordList) {
  for length, more in next.piles {
    edit pile = @piles[length]
    for start, text in more.texts { pile.texts.put(pile.glyphs.size + start, text) }
    pile.glyphs.extend(more.glyphs)
  }

  for number in next.unusable { @unusable.push(@line_feeds + number) }
  @line_feeds += next.line_feeds
}

// Finds the text of the few lines that need it, which are asked for in order.
type LineFinder { rest: Str, first_line: Size = 0 }

fn LineFinder.find(edit self, line: Size) -> Str {
  while @first_line < line {
    @rest = @rest.cut('\n').1 else panic("each line's end but the last is a line feed")
    @first_line += 1
  }

  @rest.cut('\n').0
}

// Adds any line, however it's spelled, unless it's blank or a comment.
fn WordList.add_irregular(edit self, line: Str, number: Int) {
  spelling = unicode.nfc(unicode.trim(line))
  if spelling.is_empty() or spelling.starts_with("#") { return }
  word = letters.of_spelling(spelling) else []
  if not 1 <= word.size <= max_side { return @unusable.push(number) }

  // Without its padding, and with its accents joined to their letters, it may be regular after all.
  edit pile = @piles[word.size]
  encoded = glyphs.encode(spelling)
  if encoded.last() == line_end and not encoded.has(irregular) {
    pile.glyphs.extend(encoded[..word.size])
  } else {
    pile.texts.put(pile.glyphs.size, spelling)
    for at, letter in word {
      pile.glyphs.push(if at == 0 { letter | spelled_elsewhere } else { letter })
    }
  }
}

// Returns the spelling of the entry that starts at this place in `glyphs`.
pub fn Pile.spelling(self, start: Size, length: Size) -> Text {
  word = @glyphs[start..start + length]
  if glyphs.is_spelled_elsewhere(word[0]) { @texts[start] } else { glyphs.decode(word) }
}
