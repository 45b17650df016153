// The spellings of the words that glyphs can't spell, or that have several.

// There's a line for each of those words, with tabs between its spellings.
pub type Spellings {
  text: Text = "",
  // Where each block's lines start.
  starts: List<Size> = [],
  pub readonly lines: ProofOnly<List<List<List<u8>>>> = proof_only([]),
}
  claim @starts.size == @lines.size and (@text.is_empty() or @text[@text.size - 1] == '\n')
  claim every block, start in @starts {
    start <= @text.size and has_lines(@text.bytes[start..], @lines[block])
  }
  claim @starts.is_empty()
    or @text.bytes[@starts[@starts.size - 1]..].parts('\n').size
      == @lines[@starts.size - 1].size + 1

spec fn has_lines(text: [u8], lines: [List<u8>]) -> Bool {
  lines.size < text.parts('\n').size and every k, line in lines { text.parts('\n')[k] == line }
}

proof fn one_line_more(text: [u8], line: [u8]) {
  require text.is_empty() or text[text.size - 1] == '\n', not line.has('\n')
  claim (text + line + ['\n']).parts('\n')
    == text.parts('\n')[..text.parts('\n').size - 1] + [line, []]
}

pub fn Spellings.new() -> Spellings {
  claim result.lines.is_empty()

  Spellings {}
}

pub fn Spellings.start_block(edit self) {
  claim @lines == old @lines + [[]]

  @starts.push(@text.size)
  @lines = proof_only(@lines + [[]])
}

// Adds a word's spellings to the last block.
pub fn Spellings.add(edit self, spellings: [Text]) {
  proved require @lines.size > 0 and spellings.size > 0
  spec last = old @lines.size - 1
  claim @lines.size == old @lines.size
    and every block in 0..last { @lines[block] == (old @lines)[block] }
  claim any line: List<u8> {
    @lines[last] == (old @lines)[last] + [line]
      and line.parts('\t') == spellings.map(each => each.bytes)
  }

  line = line_of(spellings)
  spec before = @text.bytes
  @text.add(line)
  @text.push('\n')
  @lines = proof_only(@lines.with_item_at(last, @lines[last] + [line.bytes]))
  prove every start in @starts {
    @text.bytes[start..].parts('\n')
      == before[start..].parts('\n')[..before[start..].parts('\n').size - 1] + [line.bytes, []]
  } by {
    one_line_more(before[start..], line.bytes)
  }
}

// No usable line of a list has a character that JSON would have to escape, such as a tab.
fn line_of(spellings: [Text]) -> Text {
  proved require spellings.size > 0
  claim not result.has('\n') and result.bytes.parts('\t') == spellings.map(each => each.bytes)

  var line = ""
  for k, spelling in spellings {
    invariant not line.has('\n')
      and if k == 0 {
        line.is_empty()
      } else {
        line.bytes.parts('\t') == spellings[..k].map(each => each.bytes)
      }

    if spelling.bytes.any(byte => byte < ' ' or byte == '"' or byte == '\\') {
      panic("no spelling needs escaping")
    }

    if k > 0 { line.push('\t') }
    line.add(spelling)
  }

  line
}

// Returns one of a block's lines.
pub fn Spellings.line(self, block: Size, number: Size) -> Str {
  claim if block < @lines.size and number < @lines[block].size {
    result.bytes == @lines[block][number]
  }

  @text[@starts[block]..].split('\n').get(number) else panic("each flagged word has a line")
}

pub fn Spellings.shrink_to_fit(edit self) {
  claim @lines == old @lines

  @text.shrink_to_fit()
}
