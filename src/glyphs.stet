// Packs a letter and the way that it's spelled into one byte, so that a word is stored only once.
import ./letters { Letter, alphabet_size }

// The low five bits are the letter, and the high three are its form: small, capital, after a
// hyphen, or with one of four accents.
pub type Glyph = u8

// The letter bits of these are past Z. `encode` gives one of the first two for each line's end.
pub const line_end: Glyph = 26
pub const irregular_line_end: Glyph = 27
pub const irregular: Glyph = 28
pub const no_letter: Glyph = 31
const prefix: Glyph = 29

// A word that glyphs can't spell has this form in its first cell, and its text is kept elsewhere.
pub const spelled_elsewhere: Glyph = 7 << 5

pub inline fn letter_bits(glyph: Glyph) -> Int { Int(glyph & 31) }

pub fn is_spelled_elsewhere(first: Glyph) -> Bool { first >= spelled_elsewhere }

table accented(small: Char) -> Str {
  'a'  => "áâãà"
  'c'  => "çÇ"
  'e'  => "éêÉÊ"
  'i'  => "íÍ"
  'o'  => "óôõÓ"
  'u'  => "úüÚ"
  else => ""
}

fn spelling_of(glyph: Glyph) -> Text {
  letter = Letter.of(glyph & 31) else return ""
  small = Char('a' + letter)
  match glyph >> 5 {
    0 => "{small}"
    1 => "{Char('A' + letter)}"
    2 => "-{small}"
    form => if accented(small).char_list().get(Int(form) - 3) is some(char) { "{char}" } else { "" }
  }
}

// A spelling has one or two bytes.
data Spelling { bytes: [u8; 2], size: u8 } where size <= 2

const spellings: List<Spelling> = List.filled_by(256, glyph => {
  text = spelling_of(u8(glyph))
  Spelling { bytes: [text.get(0) else 0, text.get(1) else 0], size: u8(text.size) }
})

pub spec fn bytes_of(glyph: Glyph) -> [u8] {
  opaque
  spellings[glyph].bytes[..spellings[glyph].size]
}

// Writes a glyph's spelling at `at`, where there has to be room for two bytes, and returns its end.
pub inline fn spell(glyph: Glyph, edit out: [u8], at: Size) -> Size {
  claim at <= result <= out.size and out[..result] == (old out)[..at] + bytes_of(glyph)

  spelling = spellings[glyph]
  out[at] = spelling.bytes[0]
  out[at + 1] = spelling.bytes[1]
  at + spelling.size
}

// These bytes mean nothing until the next one. All the accented letters begin with 0xc3.
const prefixes: [u8; 3] = [0xc3, '-', '\r']

// For each byte, where the next byte's row of `encodings` starts.
const rows: List<u16> =
  List.filled_by(256, byte => if prefixes.find(u8(byte)) is some(k) { u16(k + 1) * 256 } else { 0 })

const encodings: List<Glyph> = make_encodings()

fn make_encodings() -> List<Glyph> {
  var made = List.filled(256 * (prefixes.size + 1), irregular)
  for glyph, spelling in spellings {
    [first, second] = spelling.bytes
    if spelling.size == 1 { made[first] = u8(glyph) }
    if spelling.size == 2 { made[rows[first] + second] = u8(glyph) }
  }

  for byte in prefixes {
    made[byte] = prefix
    made[rows[byte] + '\n'] = if byte == '\r' { line_end } else { irregular_line_end }
  }

  made['\n'] = line_end
  made
}

// Returns the glyphs of some lines, with one line's end more than the text has line feeds. A line
// that glyphs can't spell has an `irregular` in it, or ends with `irregular_line_end`.
pub fn encode(text: Str) -> List<Glyph> {
  var out = List.filled(text.size + 1, no_letter), size = 0, row = 0
  for byte in text.bytes {
    glyph = encodings[row + byte]
    out[size] = glyph
    size += Int(glyph != prefix)
    row = rows[byte]
  }

  out[size] = encodings[row + '\n']
  out.truncate(size + 1)
  out
}

// Returns the text of a word that isn't spelled elsewhere.
pub fn decode(word: [Glyph]) -> Text {
  var out = List.filled(2 * word.size, u8(0)), size = 0
  for glyph in word { size = spell(glyph, edit out, size) }
  out.truncate(size)
  out.into_text() else panic("each glyph's spelling is UTF-8")
}
