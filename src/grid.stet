// A crossword grid, and the slots in it.
import json { Json }
import masks
import unicode
import ./letters { Letter, Pattern, alphabet_size, is_match }

pub const max_side = 40

pub type Direction = across | down

pub Direction is Json

// Rows and columns count from 0, at the top left.
pub data Position { row: Int, column: Int }

// A cell is a letter, or one of these.
type Cell = u8

const empty: Cell = 26
const block: Cell = 27
const not_a_cell: Cell = 28

// The rows or the columns, end to end. There's padding after the last, so that any line can be read
// as one vector.
data Lines { cells: List<Cell>, count: Size, length: Size }

const padding = 64

pub type Grid { rows: Lines, columns: Lines }

// A run of two or more cells, with a block or an edge at each end.
pub data Slot { start: Position, direction: Direction, pattern: Pattern }
  where 2 <= pattern.size <= max_side

// A slot that crosses the selected one. The cell that they share is number `at` in the selected
// slot, and number `own_at` in this one.
pub data Crossing { slot: Slot, at: Size, own_at: Size } where own_at < slot.pattern.size

// All that a search needs to know about a grid and its selected slot. Of the words that are already
// in the grid, `placed` has those that fit the slot or one of these crossings.
pub data Selection { slot: Slot, crossings: List<Crossing>, placed: List<List<Letter>> }
  where every crossing in crossings { crossing.at < slot.pattern.size }

pub table GridError | message: Str {
  too_large         | "the grid can have at most 40 rows and 40 columns"
  uneven_rows       | "the grid's rows must all have the same number of cells"
  bad_cell          | "each cell must be a letter, . or #"
}

// Reads rows such as "MA.Ã#", in which . is an empty cell and # is a block.
pub fn parse(lines: [Text]) -> Grid fails GridError {
  var cells = List.filled(lines.sum(line => line.size) + padding, block)
  var size = 0, width = 0, is_even = true
  for number, line in lines {
    count = parse_row(line, edit cells[size..size + line.size])
    if number == 0 { width = count }
    is_even = is_even and count == width
    size += count
  }

  if not is_even { fail :uneven_rows }
  if lines.size > max_side or width > max_side { fail :too_large }
  rows = Lines { cells, count: lines.size, length: width }
  Grid { columns: rows.transposed(), rows }
}

// Returns the number of cells.
fn parse_row(line: Str, edit cells: [Cell]) -> Size fails GridError {
  require cells.size == line.size

  var highest: Cell = 0
  for at, byte in line.bytes {
    cells[at] = ascii_cells[byte]
    highest = max(highest, ascii_cells[byte])
  }

  if highest < not_a_cell { line.size } else { parse_accented_row(line, edit cells) }
}

fn parse_accented_row(line: Str, edit cells: [Cell]) -> Size fails GridError {
  var count = 0
  if line.bytes.all(byte => byte <= 0xc3) {
    // These are all in Latin-1, where no accent is a character of its own.
    for char in line.chars {
      cells[count] = latin1_cells[Int(char)]
      count += 1
    }
  } else {
    for text in unicode.graphemes(line) {
      cells[count] = parse_cell(text)
      count += 1
    }
  }

  if cells[..count].has(not_a_cell) { fail :bad_cell }
  count
}

fn parse_cell(text: Str) -> Cell {
  if text == "#" { return block }
  if text == "." { return empty }
  some([letter]) = letters.of_spelling(text) else return not_a_cell
  letter
}

const latin1_cells: List<Cell> = List.filled_by(256, code => parse_cell("{Char(u8(code))}"))
const ascii_cells: List<Cell> = latin1_cells[..128].list() + List.filled(128, not_a_cell)

fn Lines.transposed(self) -> Lines {
  var cells = List.filled(@count * @length + padding, block)
  for number in 0..@count {
    for at, cell in @cells.chunk(number, @length) { cells[at * @count + number] = cell }
  }

  Lines { cells, count: @length, length: @count }
}

// Returns a bit for each cell of a line that's below `bound`.
inline fn Lines.cells_below(self, number: Size, bound: Cell) -> u64 {
  line = @cells[number * @length..][..padding]
  masks.bitmask_x64(at => line[at] < bound) & ((u64(1) << @length) - 1)
}

fn Direction.turned(self) -> Direction {
  match self {
    :across => :down
    :down => :across
  }
}

fn Grid.lines(self, direction: Direction) -> read Lines {
  match direction {
    :across => @rows
    :down => @columns
  }
}

// The cells from `start` up to `end` of one line.
data Run { line: Size, start: Size, end: Size }

// Returns the run of two or more cells that passes through a cell, if there is one.
inline fn Lines.run_through(self, line: Int, at: Int) -> Run? {
  if not (0 <= line < @count and 0 <= at < @length) { return none }
  stops = ~@cells_below(line, block)
  if (stops >> at) & 1 == 1 { return none }
  start = (stops & ((u64(1) << at) - 1)).bit_width()
  end = at + (stops >> at).trailing_zeros()
  if end - start < 2 { none } else { Run { line, start, end } }
}

inline fn Lines.cells_of(self, run: Run) -> [Cell] {
  @cells[run.line * @length + run.start..run.line * @length + run.end]
}

fn Grid.slot_of(self, run: Run, direction: Direction) -> Slot {
  start = match direction {
    :across => Position { row: run.line, column: run.start }
    :down => Position { row: run.start, column: run.line }
  }

  Slot { start, direction, pattern: @lines(direction).cells_of(run).map(cell => Letter.of(cell)) }
}

inline fn Grid.run_through(self, cursor: Position, direction: Direction) -> Run? {
  match direction {
    :across => @rows.run_through(cursor.row, cursor.column)
    :down => @columns.run_through(cursor.column, cursor.row)
  }
}

// Returns none if no slot runs through the cursor in that direction.
pub simd fn Grid.select(self, cursor: Position, direction: Direction) -> Selection? {
  run = try @run_through(cursor, direction)
  slot = @slot_of(run, direction)

  // A crossing counts even if its empty cells are all outside the slot.
  others = @lines(direction.turned())
  var crossings = List<Crossing>(), lengths = u64(1) << slot.pattern.size
  crossings.reserve(slot.pattern.size)
  for line in run.start..run.end {
    other = others.run_through(line, run.line) else continue
    if not others.cells_of(other).has(empty) { continue }
    lengths |= u64(1) << (other.end - other.start)
    crossings.push(Crossing {
      slot: @slot_of(other, direction.turned()),
      at: line - run.start,
      own_at: run.line - other.start,
    })
  }

  var placed = List<List<Letter>>()
  @each_placed_word(word => {
    if (lengths >> word.size) & 1 == 0 { return }
    if is_match(word, slot.pattern) or crossings.any(each => is_match(word, each.slot.pattern)) {
      placed.push(word.map(cell => Letter(cell)))
    }
  })

  Selection { slot, crossings, placed }
}

// Returns bytes that differ for any two selections from grids. They leave out where a crossing
// starts, which follows from the slot's place, `at` and `own_at`.
pub fn Selection.key(self) -> List<u8> {
  var key = List<u8>()
  key.reserve(256)
  key.extend([u8(@slot.start.row), u8(@slot.start.column), u8(Int(@slot.direction))])
  add_pattern(edit key, @slot.pattern)
  key.push(u8(@crossings.size))
  for crossing in @crossings {
    key.extend([u8(crossing.at), u8(crossing.own_at)])
    add_pattern(edit key, crossing.slot.pattern)
  }

  for word in @placed {
    for letter in word { key.push(letter) }
    key.push(block)
  }

  key
}

inline fn add_pattern(edit key: List<u8>, pattern: [Letter?]) {
  for cell in pattern {
    key.push(if cell is some(letter) { letter } else { empty })
  }

  key.push(block)
}

// Visits the cells of every slot that has no empty one.
inline fn Grid.each_placed_word(self, visit: fn([Cell])) {
  for direction in Direction.all {
    lines = @lines(direction)
    for line in 0..lines.count {
      open = lines.cells_below(line, block)
      filled = lines.cells_below(line, alphabet_size)
      starts = filled & (filled >> 1) & ~(open << 1)

      // Adding a start carries through its letters, and the slot is full if that ends on a block.
      var ends = (filled + starts) & ~open
      while ends != 0 {
        end = masks.first_set_bit(ends)
        ends = masks.clear_first_set_bit(ends)
        start = (starts & ((u64(1) << end) - 1)).bit_width() - 1
        visit(lines.cells_of(Run { line, start, end }))
      }
    }
  }
}
