// The lemmas that glyphs.stet's proofs use. None of this is run.
part of glyphs

spec fn is_prefix(byte: u8) -> Bool { byte == 0xc3 or byte == '-' or byte == '\r' }

proof fn table_is_right(previous: u8, byte: u8) {
  spec glyph = glyph_for(previous, byte)
  claim is_end(glyph) == (byte == '\n')
  claim is_end(glyph) or is_letter(glyph) or glyph == irregular or glyph == prefix
  claim if glyph == prefix { is_prefix(byte) and not is_prefix(previous) }
  claim if glyph == line_end { previous == '\r' or not is_prefix(previous) }
  claim if is_letter(glyph) {
    not is_prefix(byte)
      and bytes_of(glyph) == if is_prefix(previous) { [previous, byte] } else { [byte] }
  }

  prove rows[previous]
    == if previous == 0xc3 {
      256
    } else if previous == '-' {
      512
    } else if previous == '\r' {
      768
    } else {
      0
    }
}

proof fn glyphs_spell_bytes(bytes: [u8]) {
  require not bytes.has('\n'), every glyph in glyphs_of(bytes) { glyph != irregular }
  claim bytes
    == spelled(glyphs_of(bytes)) + if is_prefix(last_of(bytes)) { [last_of(bytes)] } else { [] }

  if bytes.size > 0 {
    before = bytes[..bytes.size - 1]
    glyphs_spell_bytes(before)
    table_is_right(last_of(before), last_of(bytes))
  }
}

proof fn lines_are_apart(first: [u8], rest: [u8]) {
  require last_of(first) == '\n'
  decreases rest.size
  claim glyphs_of(first + rest) == glyphs_of(first) + glyphs_of(rest)

  if rest.size > 0 { lines_are_apart(first, rest[..rest.size - 1]) }
}

proof fn text_is_lines(text: [u8]) {
  decreases text.size
  claim glyphs_of(text) + [end_of(text)] == encoded_lines(text.parts('\n'))

  end = text.find_or_end('\n')
  if end < text.size {
    (line, rest) = (text[..end], text[end + 1..])
    text_is_lines(rest)
    table_is_right(last_of(line), '\n')
    lines_are_apart(line + ['\n'], rest)
  }
}
