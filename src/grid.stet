// A crossword grid, and the slots in it.
import json { Json }
import masks
import unicode
import ./letters { Letter, Pattern, alphabet_size, fits, is_match }

part proofs/grid

pub const max_side = 40

pub type Direction = across | down

pub Direction is Json

// Rows and columns count from 0, at the top left.
pub data Position { row: Int, column: Int }

// A cell is a letter, or one of these.
pub type Cell = u8

pub const empty: Cell = 26
pub const block: Cell = 27
const not_a_cell: Cell = 28

// The rows or the columns, end to end. There's padding after the last, so that any line can be read
// as one vector.
data Lines { cells: List<Cell>, count: Size, length: Size }
  where count <= max_side and length <= max_side

const padding = 64

pub type Grid { rows: Lines, columns: Lines }
  claim every row: Int {
    every column: Int { @columns.cell(column, row) == @rows.cell(row, column) }
  }

// Everything outside the grid counts as a block.
spec fn Lines.cell(self, line: Int, at: Int) -> Cell {
  claim result <= block

  if 0 <= line < @count and 0 <= at < @length {
    min(@cells.get(line * @length + at) else block, block)
  } else {
    block
  }
}

pub spec fn Grid.cell_at(self, row: Int, column: Int) -> Cell { @rows.cell(row, column) }

// The cell that's this many steps on from a position.
pub spec fn Grid.cell(self, from: Position, direction: Direction, steps: Int) -> Cell {
  match direction {
    :across => @rows.cell(from.row, from.column + steps)
    :down => @rows.cell(from.row + steps, from.column)
  }
}

// Whether two or more cells run from here, with a block at each end and none between.
pub spec fn Grid.has_run(self, start: Position, direction: Direction, length: Int) -> Bool {
  length >= 2
    and @cell(start, direction, -1) == block
    and @cell(start, direction, length) == block
    and every at in 0..length { @cell(start, direction, at) != block }
}

pub spec fn Grid.has_slot(self, slot: Slot) -> Bool {
  @has_run(slot.start, slot.direction, slot.pattern.size)
    and every at, cell in slot.pattern { cell == Letter.of(@cell(slot.start, slot.direction, at)) }
}

pub spec fn Grid.has_open_slot(self, slot: Slot) -> Bool {
  @has_slot(slot) and any cell in slot.pattern { cell is none }
}

// The order that breaks ties is by row, then by column, and then across before down.
pub spec fn Slot.comes_before(self, other: Slot) -> Bool {
  @starts_before(other.start.row, other.start.column, other.direction is :down)
}

pub spec fn Slot.starts_before(self, row: Int, column: Int, is_down: Bool) -> Bool {
  if @start.row != row { return @start.row < row }
  if @start.column != column { return @start.column < column }
  @direction is :across and is_down
}

// Whether the word fills a whole slot.
pub spec fn Grid.has_word(self, word: [Letter]) -> Bool {
  any start: Position {
    any direction: Direction { @has_word_at(word, start, direction) }
  }
}

pub spec fn Grid.has_word_at(self, word: [Letter], start: Position, direction: Direction) -> Bool {
  @has_run(start, direction, word.size)
    and every at, letter in word { @cell(start, direction, at) == letter }
}

// Whether this position is the slot's cell number `at`.
pub spec fn Slot.is_at(self, at: Int, row: Int, column: Int) -> Bool {
  0 <= at < @pattern.size and row == @row_of(at) and column == @column_of(at)
}

pub spec fn Slot.row_of(self, at: Int) -> Int {
  @start.row + if @direction is :down { at } else { 0 }
}

pub spec fn Slot.column_of(self, at: Int) -> Int {
  @start.column + if @direction is :across { at } else { 0 }
}

pub spec fn Slot.is_under(self, cursor: Position, direction: Direction) -> Bool {
  @direction == direction
    and @is_at(cursor.row - @start.row + cursor.column - @start.column, cursor.row, cursor.column)
}

pub spec fn Crossing.meets(self, slot: Slot) -> Bool {
  @slot.direction != slot.direction
    and slot.is_at(@at, @slot.row_of(@own_at), @slot.column_of(@own_at))
}

pub spec fn Grid.has_unfinished_crossing(self, slot: Slot, crossing: Crossing) -> Bool {
  @has_slot(crossing.slot)
    and crossing.meets(slot)
    and any cell in crossing.slot.pattern { cell is none }
}

// Whether the word fits the slot or one of the crossings.
pub spec fn could_matter(word: [u8], slot: Slot, crossings: [Crossing]) -> Bool {
  fits(word, slot.pattern) or any crossing in crossings { fits(word, crossing.slot.pattern) }
}

pub spec fn Grid.has_selection(self, selection: Selection) -> Bool {
  @has_slot(selection.slot)
    and @has_crossings(selection.slot, selection.crossings, selection.slot.pattern.size)
    and every word: List<Letter> {
      selection.placed.has(word)
        == (@has_word(word) and could_matter(word, selection.slot, selection.crossings))
    }
}

// Whether these are all the unfinished crossings of the slot's cells before `end`, in order.
pub spec fn Grid.has_crossings(self, slot: Slot, crossings: [Crossing], end: Int) -> Bool {
  (every crossing: Crossing {
    crossings.has(crossing) == (@has_unfinished_crossing(slot, crossing) and crossing.at < end)
  })
    and every k in 0..crossings.size {
      every earlier in 0..k { crossings[earlier].at < crossings[k].at }
    }
}

// Whether these select all the open slots that start before a place, in order.
pub spec fn Grid.has_open_selections(
  self,
  selections: [Selection],
  row: Int,
  column: Int,
  is_down: Bool,
) -> Bool {
  (every each in selections {
    @has_selection(each)
      and @has_open_slot(each.slot)
      and each.slot.starts_before(row, column, is_down)
  })
    and (every slot: Slot {
      if @has_open_slot(slot) and slot.starts_before(row, column, is_down) {
        any each in selections { each.slot == slot }
      }
    })
    and every k in 0..selections.size {
      every earlier in 0..k { selections[earlier].slot.comes_before(selections[k].slot) }
    }
}

// A run of two or more cells, with a block or an edge at each end.
pub data Slot { start: Position, direction: Direction, pattern: Pattern }
  where 2 <= pattern.size <= max_side

// A slot that crosses the selected one. The cell that they share is number `at` in the selected
// slot, and number `own_at` in this one.
pub data Crossing { slot: Slot, at: Size, own_at: Size } where own_at < slot.pattern.size

// All that a search needs to know about a grid and its selected slot. Of the words that are already
// in the grid, `placed` has those that fit the slot or one of these crossings.
pub type Selection {
  pub readonly slot: Slot,
  pub readonly crossings: List<Crossing>,
  pub readonly placed: List<List<Letter>>,
} where every crossing in crossings { crossing.at < slot.pattern.size }
  claim 0 <= @slot.start.row < max_side and 0 <= @slot.start.column < max_side
  claim @crossings.size <= max_side and every crossing in @crossings { crossing.meets(@slot) }

pub table GridError | message: Str {
  too_large         | "the grid can have at most 40 rows and 40 columns"
  uneven_rows       | "the grid's rows must all have the same number of cells"
  bad_cell          | "each cell must be a letter, . or #"
}

// The cell that a plain character stands for.
spec fn cell_for(byte: u8) -> Cell {
  match byte {
    'A'..='Z' => u8(byte - 'A')
    'a'..='z' => u8(byte - 'a')
    '.' => empty
    '#' => block
    else => not_a_cell
  }
}

spec fn is_unaccented(line: Str) -> Bool {
  every byte in line.bytes { cell_for(byte) != not_a_cell }
}

// Whether the grid has these rows. Of a row that has accents, this says only that it's there.
pub spec fn Grid.is_from(self, lines: [Text]) -> Bool {
  @rows.count == lines.size and every row, line in lines {
    if is_unaccented(line) {
      @rows.length == line.size
        and every at, byte in line.bytes { @rows.cell(row, at) == cell_for(byte) }
    }
  }
}

// Reads rows such as "MA.Ã#", in which . is an empty cell and # is a block.
pub fn parse(lines: [Text]) -> Grid fails GridError {
  claim if succeeds { result.is_from(lines) }
  claim if lines.size <= max_side and every line in lines {
    is_unaccented(line) and line.size == lines[0].size <= max_side
  } {
    succeeds
  }

  var cells = List.filled(lines.sum(line => line.size) + padding, block)
  var size = 0, width = 0, is_even = true
  for number, line in lines {
    invariant width >= 0 and (not is_even or size == number * width)
    invariant if every done in 0..number {
      is_unaccented(lines[done]) and lines[done].size == lines[0].size
    } {
      is_even and width == if number == 0 { 0 } else { lines[0].size }
    }

    invariant every done in 0..number {
      if is_even and is_unaccented(lines[done]) {
        width == lines[done].size
          and every at, byte in lines[done].bytes { cells.get(done * width + at) == cell_for(byte) }
      }
    }

    count = parse_row(line, edit cells[size..size + line.size])
    if number == 0 { width = count }
    is_even = is_even and count == width
    size += count
  }

  if not is_even { fail :uneven_rows }
  if lines.size > max_side or width > max_side { fail :too_large }
  rows = Lines { cells, count: lines.size, length: width }
  Grid { columns: rows.transposed(), rows }
}

// Returns the number of cells.
fn parse_row(line: Str, edit cells: [Cell]) -> Size fails GridError {
  require cells.size == line.size
  claim if is_unaccented(line) {
    succeeds
      and result == line.size
      and every at, byte in line.bytes { cells[at] == cell_for(byte) }
  }

  var highest: Cell = 0
  for at, byte in line.bytes {
    cells[at] = ascii_cells[byte]
    highest = max(highest, ascii_cells[byte])
  }

  if highest < not_a_cell { line.size } else { parse_accented_row(line, edit cells) }
}

fn parse_accented_row(line: Str, edit cells: [Cell]) -> Size fails GridError {
  var count = 0
  if line.bytes.all(byte => byte <= 0xc3) {
    // These are all in Latin-1, where no accent is a character of its own.
    for char in line.chars {
      cells[count] = latin1_cells[Int(char)]
      count += 1
    }
  } else {
    for text in unicode.graphemes(line) {
      cells[count] = parse_cell(text)
      count += 1
    }
  }

  if cells[..count].has(not_a_cell) { fail :bad_cell }
  count
}

fn parse_cell(text: Str) -> Cell {
  if text == "#" { return block }
  if text == "." { return empty }
  some([letter]) = letters.of_spelling(text) else return not_a_cell
  letter
}

const latin1_cells: List<Cell> = List.filled_by(256, code => parse_cell("{Char(u8(code))}"))
const ascii_cells: List<Cell> = latin1_cells[..128].list() + List.filled(128, not_a_cell)

fn Lines.transposed(self) -> Lines {
  claim every line: Int {
    every at: Int { result.cell(at, line) == @cell(line, at) }
  }

  var cells = List.filled(@count * @length + padding, block)
  for number in 0..@count {
    invariant every line in 0..number {
      every at in 0..@length { cells[at * @count + line] == @cells[line * @length + at] }
    }

    for at, cell in @cells.chunk(number, @length) { cells[at * @count + number] = cell }
  }

  Lines { cells, count: @length, length: @count }
}

// Returns a bit for each cell of a line that's below `bound`.
inline fn Lines.cells_below(self, number: Size, bound: Cell) -> u64 {
  proved require number < @count and bound <= block
  claim result < 1 << max_side
  claim every at in 0..64 { has_bit(result, at) == (@cell(number, at) < bound) }

  line = @cells[number * @length..][..padding]
  masks.bitmask_x64(at => line[at] < bound) & ((u64(1) << @length) - 1)
}

fn Direction.turned(self) -> Direction {
  match self {
    :across => :down
    :down => :across
  }
}

fn Grid.lines(self, direction: Direction) -> read Lines {
  match direction {
    :across => @rows
    :down => @columns
  }
}

// The cells from `start` up to `end` of one line.
data Run { line: Size, start: Size, end: Size }

spec fn Lines.has_run(self, line: Int, start: Int, end: Int) -> Bool {
  end - start >= 2
    and @cell(line, start - 1) == block
    and @cell(line, end) == block
    and every at in start..end { @cell(line, at) != block }
}

// Returns the run of two or more cells that passes through a cell, if there is one.
inline fn Lines.run_through(self, line: Int, at: Int) -> Run? {
  claim if result is some(run) {
    run.line == line and run.start <= at < run.end and @has_run(line, run.start, run.end)
  }

  claim if result is none {
    @cell(line, at) == block or (@cell(line, at - 1) == block and @cell(line, at + 1) == block)
  }

  if not (0 <= line < @count and 0 <= at < @length) { return none }
  stops = ~@cells_below(line, block)
  if (stops >> at) & 1 == 1 { return none }
  start = after_last_bit(stops, at)
  end = next_bit(stops, at)
  if end - start < 2 { none } else { Run { line, start, end } }
}

// Returns the place after the last bit that's set below `end`, or 0 if none is.
inline fn after_last_bit(bits: u64, end: Int) -> Size {
  claim result <= end and (result == 0 or has_bit(bits, result - 1))
  claim every k in 0..64 {
    if result <= k < end { not has_bit(bits, k) }
  }

  (bits & ((u64(1) << end) - 1)).bit_width()
}

// Returns the first bit that's set from `start` on.
inline fn next_bit(bits: u64, start: Int) -> Size {
  proved require has_bit(bits, 63)
  claim result >= start and has_bit(bits, result)
  claim every k in 0..64 {
    if start <= k < result { not has_bit(bits, k) }
  }

  start + (bits >> start).trailing_zeros()
}

inline fn Lines.cells_of(self, run: Run) -> [Cell] {
  proved require @has_run(run.line, run.start, run.end)
  claim result.size == run.end - run.start
  claim every at, cell in result { cell == @cell(run.line, run.start + at) }

  @cells[run.line * @length + run.start..run.line * @length + run.end]
}

// A position's line, and its place in that line.
spec fn Position.line(self, direction: Direction) -> Int {
  if direction is :across { @row } else { @column }
}

spec fn Position.place(self, direction: Direction) -> Int {
  if direction is :across { @column } else { @row }
}

fn Run.position(self, direction: Direction) -> Position {
  match direction {
    :across => Position { row: @line, column: @start }
    :down => Position { row: @start, column: @line }
  }
}

fn Grid.slot_of(self, run: Run, direction: Direction) -> Slot {
  proved require @lines(direction).has_run(run.line, run.start, run.end)
  claim @has_slot(result)
    and result.direction == direction
    and result.pattern.size == run.end - run.start
  claim result.start.line(direction) == run.line and result.start.place(direction) == run.start

  start = run.position(direction)
  Slot { start, direction, pattern: @lines(direction).cells_of(run).map(cell => Letter.of(cell)) }
}

// Returns none if no slot runs through the cursor in that direction.
inline fn Grid.slot_through(self, cursor: Position, direction: Direction) -> Slot? {
  claim every slot: Slot {
    (result == slot) == (@has_slot(slot) and slot.is_under(cursor, direction))
  }

  found = match direction {
    :across => @rows.run_through(cursor.row, cursor.column)
    :down => @columns.run_through(cursor.column, cursor.row)
  }

  @slot_of(try found, direction)
}

// Returns none if no slot runs through the cursor in that direction.
pub simd fn Grid.select(self, cursor: Position, direction: Direction) -> Selection? {
  claim if result is some(selection) {
    @has_selection(selection) and selection.slot.is_under(cursor, direction)
  }

  claim if result is none {
    every slot: Slot { not (@has_slot(slot) and slot.is_under(cursor, direction)) }
  }

  slot = try @slot_through(cursor, direction)
  crossings = @unfinished_crossings(slot)
  var lengths = u64(1) << slot.pattern.size
  for k, crossing in crossings {
    invariant has_bit(lengths, slot.pattern.size)
      and every done in 0..k { has_bit(lengths, crossings[done].slot.pattern.size) }

    lengths |= u64(1) << crossing.slot.pattern.size
  }

  placed = @placed_words(word => matters(word, slot, crossings, lengths))
  Selection { slot, crossings, placed }
}

// Selects each slot that has an empty cell, by row, then by column, and then across before down.
pub fn Grid.open_selections(self) -> List<Selection> {
  claim @has_open_selections(result, max_side, 0, false)

  var selections = List<Selection>()
  for row in 0..@rows.count {
    invariant @has_open_selections(selections, row, 0, false)

    for column in 0..@rows.length {
      invariant @has_open_selections(selections, row, column, false)

      @add_if_open(edit selections, Position { row, column }, :across)
      @add_if_open(edit selections, Position { row, column }, :down)
    }
  }

  selections
}

// Adds the slot that starts here, if there is one and it's open.
fn Grid.add_if_open(self, edit selections: List<Selection>, start: Position, direction: Direction) {
  spec is_down = direction is :down
  proved require @has_open_selections(selections, start.row, start.column, is_down)
  claim @has_open_selections(selections, start.row, start.column + Int(is_down), not is_down)

  slot = @slot_through(start, direction) else return
  if slot.start == start and slot.pattern.any(cell => cell is none) {
    selections.push(@select(start, direction) else panic("a slot runs through its own start"))
  }
}

// `lengths` has a bit for the slot's length, and for each crossing's.
inline fn matters(word: [Cell], slot: Slot, crossings: [Crossing], lengths: u64) -> Bool {
  claim never panics
  claim terminates
  claim if has_bit(lengths, slot.pattern.size)
      and every each in crossings { has_bit(lengths, each.slot.pattern.size) } {
    result == could_matter(word, slot, crossings)
  }

  if word.size > max_side or (lengths >> word.size) & 1 == 0 { return false }
  is_match(word, slot.pattern) or crossings.any(each => is_match(word, each.slot.pattern))
}

// A crossing counts even if its empty cells are all outside the slot.
inline fn Grid.unfinished_crossings(self, slot: Slot) -> List<Crossing> {
  claim @has_crossings(slot, result, slot.pattern.size) and result.size <= slot.pattern.size

  var crossings = List<Crossing>()
  crossings.reserve(slot.pattern.size)
  for at in 0..slot.pattern.size {
    if @unfinished_crossing(slot, at) is some(crossing) { crossings.push(crossing) }
  }

  crossings
}

inline fn Grid.unfinished_crossing(self, slot: Slot, at: Size) -> Crossing? {
  proved require at < slot.pattern.size
  claim every crossing: Crossing {
    (result == crossing) == (@has_unfinished_crossing(slot, crossing) and crossing.at == at)
  }

  meeting = match slot.direction {
    :across => Position { ..slot.start, column: slot.start.column + at }
    :down => Position { ..slot.start, row: slot.start.row + at }
  }

  other = try @slot_through(meeting, slot.direction.turned())
  if not other.pattern.any(cell => cell is none) { return none }
  own_at = meeting.row - other.start.row + meeting.column - other.start.column
  Crossing { slot: other, at, own_at }
}

// Returns the letters of every slot that has no empty cell, if they're wanted.
inline fn Grid.placed_words(self, is_wanted: fn([Cell]) -> Bool) -> List<List<Letter>> {
  claim every word: List<Letter> { result.has(word) == (@has_word(word) and is_wanted(word)) }

  var placed = List<List<Letter>>()
  @rows.add_words(edit placed, is_wanted)
  @columns.add_words(edit placed, is_wanted)
  prove every word: List<Letter> {
    @has_word(word)
      == (@rows.has_word(word, @rows.count) or @columns.has_word(word, @columns.count))
  } by {
    @words_are_in_lines(word)
  }

  placed
}

spec fn Lines.has_word_at(self, word: [Letter], line: Int, start: Int) -> Bool {
  @has_run(line, start, start + word.size)
    and every at, letter in word { @cell(line, start + at) == letter }
}

// Whether the word is in one of the lines before `end`.
spec fn Lines.has_word(self, word: [Letter], end: Int) -> Bool {
  any line in 0..end {
    any start in 0..max_side { @has_word_at(word, line, start) }
  }
}

inline fn Lines.add_words(self, edit placed: List<List<Letter>>, is_wanted: fn([Cell]) -> Bool) {
  claim every word: List<Letter> {
    placed.has(word) == ((old placed).has(word) or (@has_word(word, @count) and is_wanted(word)))
  }

  for line in 0..@count {
    white = @cells_below(line, block)
    filled = @cells_below(line, alphabet_size)
    var ends = ends_of_words(white, filled)
    prove every word: List<Letter> {
      every start in 0..max_side {
        if @has_word_at(word, line, start) { has_bit(ends, start + word.size) }
      }
    } by {
      @word_has_end(word, line, start, white, filled)
    }

    spec all_ends = ends
    spec before = placed
    while ends != 0 {
      invariant every end in 0..64 {
        if has_bit(ends, end) { has_bit(all_ends, end) }
      }

      invariant every word: List<Letter> {
        placed.has(word)
          == (before.has(word)
            or (is_wanted(word) and any start in 0..max_side {
              @has_word_at(word, line, start) and not has_bit(ends, start + word.size)
            }))
      }

      end = masks.first_set_bit(ends)
      ends = masks.clear_first_set_bit(ends)
      cells = @word_ending(line, end, white, filled)
      if is_wanted(cells) {
        found = cells.map(cell => Letter(cell))
        prove found == cells
        placed.push(found)
      }
    }
  }
}

// A white cell is any that isn't a block.
spec fn Lines.has_masks(self, line: Int, white: u64, filled: u64) -> Bool {
  every at in 0..64 {
    has_bit(white, at) == (@cell(line, at) < block)
      and has_bit(filled, at) == (@cell(line, at) < alphabet_size)
  }
}

// Whether two or more letters end here, and have a block on each side.
spec fn is_end_of_word(white: u64, filled: u64, end: Int) -> Bool {
  if not 0 <= end < 64 { return false }
  start = (~filled & ((u64(1) <<% end) -% 1)).bit_width()
  end - start >= 2 and not has_bit(white, end) and not has_bit(white, start - 1)
}

// Adding a start carries through its letters, and the slot is full if that ends on a block.
inline fn ends_of_words(white: u64, filled: u64) -> u64 {
  proved require white < 1 << max_side and (filled & ~white) == 0
  claim every end in 0..64 { has_bit(result, end) == is_end_of_word(white, filled, end) }

  starts = filled & (filled >> 1) & ~(white << 1)
  (filled + starts) & ~white
}

inline fn Lines.word_ending(self, line: Size, end: Size, _white: u64, filled: u64) -> [Cell] {
  proved require @has_masks(line, _white, filled) and is_end_of_word(_white, filled, end)
  claim 2 <= result.size <= end <= max_side and every cell in result { cell < alphabet_size }
  claim every word: List<Letter> {
    (word == result) == @has_word_at(word, line, end - word.size)
  }

  start = after_last_bit(~filled, end)
  @cells_of(Run { line, start, end })
}
