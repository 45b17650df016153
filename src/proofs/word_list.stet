// The lemmas that word_list.stet's proofs use. None of this is run.
part of word_list

spec fn is_stop(encoded: [Glyph], size: Int, at: Int) -> Bool {
  0 <= at < min(size, encoded.size) and encoded[at] & 31 >= alphabet_size
}

// Whether line number `line` begins at `start`, and has no end before `from`.
spec fn is_in_line(
  encoded: [Glyph],
  size: Int,
  lines: [List<u8>],
  line: Int,
  start: Int,
  from: Int,
  is_regular: Bool,
) -> Bool {
  0 <= line <= lines.size
    and 0 <= start <= min(from, size)
    and size <= encoded.size
    and encoded[start..size] == encoded_lines(lines[line..])
    and (every at in start..min(from, size) { not is_end(encoded[at]) })
    and is_regular == every at in start..min(from, size) { encoded[at] != irregular }
}

proof fn first_line(encoded: [Glyph], size: Int, lines: [List<u8>], line: Int, start: Int) {
  require 0 <= line < lines.size, 0 <= start <= size <= encoded.size, not lines[line].has('\n')
  require encoded[start..size] == encoded_lines(lines[line..])

  spec end = start + body_of(lines[line]).size
  claim end < size and encoded[end] == end_of(lines[line]) and is_end(encoded[end])
  claim encoded[start..end] == body_of(lines[line])
    and encoded[end + 1..size] == encoded_lines(lines[line + 1..])
  claim every at in start..end { is_letter(encoded[at]) or encoded[at] == irregular }

  glyphs.line_has_one_end(lines[line])
}

proof fn next_stop(
  encoded: [Glyph],
  size: Int,
  lines: [List<u8>],
  line: Int,
  start: Int,
  from: Int,
  end: Int,
  is_regular: Bool,
) {
  require is_in_line(encoded, size, lines, line, start, from, is_regular),
    every each in lines { not each.has('\n') }
  require from <= end,
    is_stop(encoded, size, end),
    every at in from..end { not is_stop(encoded, size, at) }
  claim line < lines.size
  claim if encoded[end] == irregular {
    is_in_line(encoded, size, lines, line, start, end + 1, false)
  } else {
    is_in_line(encoded, size, lines, line + 1, end + 1, end + 1, true)
      and encoded[start..end] == body_of(lines[line])
      and glyphs.is_regular(lines[line]) == (is_regular and encoded[end] == line_end)
  }

  first_line(encoded, size, lines, line, start)
}

proof fn last_stop(
  encoded: [Glyph],
  size: Int,
  lines: [List<u8>],
  line: Int,
  start: Int,
  from: Int,
  is_regular: Bool,
) {
  require is_in_line(encoded, size, lines, line, start, from, is_regular),
    every each in lines { not each.has('\n') }
  require from >= size
  claim line == lines.size
}

proof fn one_line_more(before: WordList, list: WordList, lines: [List<u8>], line: Int) {
  require 0 <= line < lines.size,
    before.has_lines(lines, line),
    list.follows(before, entry_in(lines[line]))
  claim list.has_lines(lines, line + 1)
}

proof fn joined_piles(
  first: Pile,
  rest: Pile,
  pile: Pile,
  entries: [Entry],
  more: [Entry],
  length: Int,
) {
  require first.has(entries, length), rest.has(more, length), pile.joins(first, rest)
  require every entry in entries { entry.glyphs.size > 0 }
  claim pile.has(entries + more, length)
}

proof fn joined_lines(lines: [List<u8>], more: [List<u8>], count: Int, length: Int) {
  require 0 <= count <= more.size
  claim entries_in(lines + more, lines.size + count, length)
    == entries_in(lines, lines.size, length) + entries_in(more, count, length)

  if count > 0 { joined_lines(lines, more, count - 1, length) }
}

proof fn first_lines(lines: [List<u8>], more: [List<u8>], count: Int, length: Int) {
  require 0 <= count <= lines.size
  claim entries_in(lines + more, count, length) == entries_in(lines, count, length)

  if count > 0 { first_lines(lines, more, count - 1, length) }
}

proof fn joined_texts(first: WordList, rest: WordList, list: WordList, text: [u8], more: [u8]) {
  require first.is_from(text), rest.is_from(more), text.is_empty() or text.last() == '\n'
  require list.piles.size == first.piles.size
  require every k, pile in list.piles { pile.joins(first.piles[k], rest.piles[k]) }
  claim list.is_from(text + more)

  lines = if text.is_empty() { [] } else { text[..text.size - 1].parts('\n') }
  if not text.is_empty() { parts_join(text[..text.size - 1], '\n', []) }

  glyphs.empty_line_is_regular()
  prove entry_in([]) is none
  prove every length, pile in list.piles {
    pile.has(
      entries_in(lines + more.parts('\n'), lines.size + more.parts('\n').size, length),
      length,
    )
  } by {
    first_lines(lines, [[]], lines.size, length)
    joined_lines(lines, more.parts('\n'), more.parts('\n').size, length)
    joined_piles(
      first.piles[length],
      rest.piles[length],
      pile,
      entries_in(lines, lines.size, length),
      entries_in(more.parts('\n'), more.parts('\n').size, length),
      length,
    )
  }
}
