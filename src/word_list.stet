// Reads a word list's lines into rows of glyphs, with a pile of rows for each length.
import masks
import unicode
import ./glyphs {
  Glyph, body_of, encoded_lines, end_of, irregular, is_end, is_letter, line_end, spelled,
  spelled_elsewhere,
}
import ./grid { max_side }
import ./letters { alphabet_size }

part proofs/word_list

// The entries of one length, in the list's order. A word may be here more than once.
pub data Pile {
  // The entries' glyphs, end to end.
  glyphs: List<Glyph> = [],
  // The text of each entry that's spelled elsewhere, by where it starts in `glyphs`.
  texts: Map<Size, Text> = Map(),
}

pub data WordList {
  piles: List<Pile> = List.filled(max_side + 1, Pile {}),
  line_feeds: Size = 0,
  // The numbers of the lines that no grid could hold.
  unusable: List<Int> = [],
}

// An entry has a text if it's spelled elsewhere.
pub spec data Entry { glyphs: List<Glyph>, text: List<u8>? = none }

pub spec fn Entry.spelling(self) -> [u8] { @text else spelled(@glyphs) }

// The entry that a line has, if it isn't blank, a comment or unusable. For a line that isn't
// regular this is whatever the code reads, so only the tests judge `read_irregular`.
pub spec fn entry_in(line: [u8]) -> Entry? {
  if glyphs.is_regular(line) and body_of(line).size <= max_side {
    return if body_of(line).is_empty() { none } else { Entry { glyphs: body_of(line) } }
  }

  if line.size <= 1 << 48 and read_irregular(line) is some(:word(word, text)) {
    Entry { glyphs: word, text: if text is some(own) { own.bytes } else { none } }
  } else {
    none
  }
}

// The entry of a regular line is spelled exactly as the line is, apart from the CR of a CR LF.
pub proof fn regular_entry_is_line(line: [u8]) {
  require not line.has('\n'), glyphs.is_regular(line), 0 < body_of(line).size <= max_side
  claim entry_in(line) is some(entry)
    and (line == entry.spelling() or line == entry.spelling() + ['\r'])

  glyphs.glyphs_spell_line(line)
}

// The entries of one length in the first `count` lines.
pub spec fn entries_in(lines: [List<u8>], count: Int, length: Int) -> [Entry] {
  claim every entry in result { entry.glyphs.size > 0 }

  if not 0 < count <= lines.size { return [] }
  before = entries_in(lines, count - 1, length)
  if entry_in(lines[count - 1]) is some(entry) and entry.glyphs.size == length {
    before + [entry]
  } else {
    before
  }
}

pub proof fn entries_are_lines(lines: [List<u8>], count: Int, length: Int) {
  require 0 <= count <= lines.size
  claim every entry in entries_in(lines, count, length) {
    any k in 0..count { entry_in(lines[k]) == entry }
  }

  claim every k in 0..count {
    if entry_in(lines[k]) is some(entry) and entry.glyphs.size == length {
      entries_in(lines, count, length).has(entry)
    }
  }

  if count > 0 { entries_are_lines(lines, count - 1, length) }
}

// Whether this is the entry that starts at this place in `glyphs`.
pub spec fn Pile.has_at(self, start: Int, entry: Entry) -> Bool {
  0 <= start
    and start + entry.glyphs.size <= @glyphs.size
    and (every at, glyph in entry.glyphs { @glyphs[start + at] == glyph })
    and (entry.text is none or (@texts.get(start) is some(text) and entry.text == text.bytes))
}

pub spec fn Pile.has(self, entries: [Entry], length: Int) -> Bool {
  @glyphs.size == entries.size * length
    and every row, entry in entries { entry.glyphs.size == length and @has_at(row * length, entry) }
}

// Whether the piles have just the entries of the first `count` lines, in order.
pub spec fn WordList.has_lines(self, lines: [List<u8>], count: Int) -> Bool {
  @piles.size == max_side + 1
    and every length, pile in @piles { pile.has(entries_in(lines, count, length), length) }
}

pub spec fn WordList.is_from(self, text: [u8]) -> Bool {
  @has_lines(text.parts('\n'), text.parts('\n').size)
}

// Reads a list, or some of its whole lines.
pub simd fn parse(text: Str) -> WordList {
  claim result.is_from(text.bytes)

  // The padding lets the loop read whole blocks, and copy a fixed number of glyphs for each word.
  var encoded = glyphs.encode(text)
  size = encoded.size
  encoded.grow_by(64, 0)

  spec lines = text.bytes.parts('\n')
  var list = WordList {}, finder = LineFinder { rest: text }
  var start: Size = 0, line: Size = 0, is_regular = true
  prove lines[0..] == lines and every each in lines { not each.has('\n') }
  for number in 0..size.ceil_div(64) {
    invariant is_in_line(encoded, size, lines, line, start, 64 * number, is_regular)
    invariant list.has_lines(lines, line) and finder.is_in(lines, line)

    block = 64 * number
    bytes = encoded[block..block + 64]
    var stops = masks.bitmask_x64(k => bytes[k] & 31 >= alphabet_size)
    spec var from = block
    while stops != 0 {
      invariant block <= from <= block + 64
        and is_in_line(encoded, size, lines, line, start, from, is_regular)
      invariant list.has_lines(lines, line) and finder.is_in(lines, line)
      invariant every k in 0..64 {
        has_bit(stops, k) == (block + k >= from and is_stop(encoded, size, block + k))
      }

      end = block + masks.first_set_bit(stops)
      stops = masks.clear_first_set_bit(stops)
      prove every at in from..end { not is_stop(encoded, size, at) }
      proof next_stop(encoded, size, lines, line, start, from, end, is_regular)
      spec from = end + 1
      if encoded[end] == irregular {
        is_regular = false
        continue
      }

      length = end - start
      spec before = list
      if not is_regular or encoded[end] != line_end or length > max_side {
        list.add_irregular(finder.find(line, proof_only(lines)), line + 1)
      } else if length > 0 {
        list.add_regular(encoded[start..start + max_side], length)
        prove encoded[start..start + max_side][..length] == body_of(lines[line])
      }

      proof one_line_more(before, list, lines, line)
      (start, line, is_regular) = (end + 1, line + 1, true)
    }

    prove every at in from..block + 64 { not is_stop(encoded, size, at) }
  }

  proof last_stop(encoded, size, lines, line, start, 64 * size.ceil_div(64), is_regular)
  list.line_feeds = line - 1
  list
}

pub fn WordList.has_words(self) -> Bool { @piles.any(pile => not pile.glyphs.is_empty()) }

// Whether this pile is an earlier one with an entry added.
spec fn Pile.follows(self, before: Pile, entry: Entry) -> Bool {
  @glyphs == before.glyphs + entry.glyphs
    and @has_at(before.glyphs.size, entry)
    and every start in 0..before.glyphs.size { @texts.get(start) == before.texts.get(start) }
}

spec fn WordList.follows(self, before: WordList, entry: Entry?) -> Bool {
  @piles.size == before.piles.size and every length, pile in @piles {
    if entry is some(added) and added.glyphs.size == length {
      length > 0 and pile.follows(before.piles[length], added)
    } else {
      identical(pile, before.piles[length])
    }
  }
}

// It's quicker to copy a fixed number of glyphs, and then drop those that are past the word.
inline fn WordList.add_regular(edit self, padded: [Glyph], length: Size) {
  proved require 0 < length <= padded.size
  claim @follows(old self, Entry { glyphs: padded[..length] })

  edit pile = @piles[length].glyphs
  pile.extend(padded)
  pile.truncate(pile.size - padded.size + length)
}

// Adds the lines that follow this list's last line feed.
pub fn WordList.append(edit self, take next: WordList) {
  claim every first: List<u8> {
    every rest: List<u8> {
      if (old self).is_from(first)
          and next.is_from(rest)
          and (first.is_empty() or first.last() == '\n') {
        @is_from(first + rest)
      }
    }
  } by {
    joined_texts(old self, next, self, first, rest)
  }

  for length, more in next.piles { @piles[length].append(more) }

  for number in next.unusable { @unusable.push(@line_feeds + number) }
  @line_feeds += next.line_feeds
}

spec fn Pile.joins(self, first: Pile, rest: Pile) -> Bool {
  @glyphs == first.glyphs + rest.glyphs
    and (every start in 0..first.glyphs.size { @texts.get(start) == first.texts.get(start) })
    and every start, text in rest.texts { @texts.get(first.glyphs.size + start) == text }
}

fn Pile.append(edit self, more: Pile) {
  claim @joins(old self, more)

  for start, text in more.texts { @texts.put(@glyphs.size + start, text) }
  @glyphs.extend(more.glyphs)
}

// Finds the text of the few lines that need it, which are asked for in order.
type LineFinder { rest: Str, first_line: Size = 0 }

// Whether it's at the start of one of these lines, and not past `line`.
spec fn LineFinder.is_in(self, lines: [List<u8>], line: Int) -> Bool {
  @first_line <= min(line, lines.size) and @rest.bytes.parts('\n') == lines[@first_line..]
}

fn LineFinder.find(edit self, line: Size, _lines: ProofOnly<List<List<u8>>>) -> Str {
  proved require @is_in(_lines, line) and line < _lines.size
  claim @is_in(_lines, line) and result.bytes == _lines[line]

  while @first_line < line {
    @rest = @rest.cut('\n').1 else panic("each line's end but the last is a line feed")
    @first_line += 1
  }

  @rest.cut('\n').0
}

// A word has a text if its glyphs can't spell it.
type Line = word(List<Glyph>, Text?) | unusable

// Files may have been joined, so any line can begin with byte-order marks.
fn content_of(line: Str) -> Str {
  var rest = line
  while rest.strip_prefix("\u{feff}") is some(after) { rest = after }
  unicode.trim(rest)
}

// Lines that end in CR alone are read as one, so a comment there mustn't hide the words after it.
fn is_skipped(line: Str) -> Bool {
  line.split('\r').all(part => content_of(part).get(0) is none | some('#'))
}

// Reads any line, however it's spelled. Returns none if it's blank or a comment.
fn read_irregular(line: [u8]) -> Line? {
  written = try line.utf8()
  if is_skipped(written) { return none }
  spelling = unicode.nfc(content_of(written))
  word = letters.of_spelling(spelling) else []
  if not 1 <= word.size <= max_side { return :unusable }

  // Without its padding, and with its accents joined to their letters, it may be regular after all.
  var encoded = glyphs.encode(spelling)
  is_regular = encoded.last() == line_end and not encoded.has(irregular)
  if is_regular {
    encoded.remove_range(word.size, encoded.size)
    return :word(encoded, none)
  }

  var flagged = word.map(letter => u8(letter))
  flagged[0] |= spelled_elsewhere
  :word(flagged, spelling)
}

fn WordList.add_irregular(edit self, line: Str, number: Int) {
  claim if not (glyphs.is_regular(line.bytes) and body_of(line.bytes).size <= max_side) {
    @follows(old self, entry_in(line.bytes))
  }

  match read_irregular(line.bytes) {
    none => {}
    some(:unusable) => @unusable.push(number)
    some(:word(word, text)) => {
      edit pile = @piles[word.size]
      if text is some(spelling) { pile.texts.put(pile.glyphs.size, spelling) }
      pile.glyphs.extend(word)
    }
  }
}

pub spec fn Pile.spelling_at(self, start: Int, length: Int) -> [u8] {
  word = @glyphs.slice(start, start + length) else []
  if (word.first() else 0) < spelled_elsewhere { return spelled(word) }
  if @texts.get(start) is some(text) { text.bytes } else { [] }
}

// Returns the spelling of the entry that starts at this place in `glyphs`.
pub fn Pile.spelling(self, start: Size, length: Size) -> Text {
  claim result.bytes == @spelling_at(start, length)

  word = @glyphs[start..start + length]
  if glyphs.is_spelled_elsewhere(word[0]) { @texts[start] } else { glyphs.decode(word) }
}
