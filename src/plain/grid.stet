// A crossword grid, and the slots in it.
import json { Json }
import unicode
import ../letters { Letter, Pattern }

pub const max_side = 40

pub type Direction = across | down

pub Direction is Json

// Rows and columns count from 0, at the top left.
pub data Position { row: Int, column: Int }

type Cell = block | empty | letter(Letter)

pub type Grid { rows: List<List<Cell>> }

// A run of two or more cells, with a block or an edge at each end.
pub data Slot { start: Position, direction: Direction, pattern: Pattern }
  where 2 <= pattern.size <= max_side

// A slot that crosses the selected one. The cell that they share is number `at` in the selected
// slot, and number `own_at` in this one.
pub data Crossing { slot: Slot, at: Size, own_at: Size } where own_at < slot.pattern.size

// All that a search needs to know about a grid and its selected slot.
pub data Selection { slot: Slot, crossings: List<Crossing>, placed: List<List<Letter>> }
  where every crossing in crossings { crossing.at < slot.pattern.size }

// Whether writing the word in the slot would finish a crossing with another full slot's letters.
pub fn Selection.would_repeat(self, word: List<Letter>) -> Bool {
  finished = @crossings.filter_map(crossing => crossing.finished_by(word))
  all = @placed + [word] + finished
  finished.any(made => all.count(other => other == made) > 1)
}

// Returns none if the word would leave the crossing with an empty cell.
fn Crossing.finished_by(self, word: [Letter]) -> List<Letter>? {
  var written = Slot { ..@slot }
  written.pattern[@own_at] = word[@at]
  if written.is_finished() { written.pattern.filter_map(cell => cell) } else { none }
}

pub table GridError | message: Str {
  too_large         | "the grid can have at most 40 rows and 40 columns"
  uneven_rows       | "the grid's rows must all have the same number of cells"
  bad_cell          | "each cell must be a letter, . or #"
}

// Reads rows such as "MA.Ã#", in which . is an empty cell and # is a block.
pub fn parse(lines: [Text]) -> Grid fails GridError {
  rows = lines.map(line => unicode.graphemes(line).map(cell => parse_cell(cell)))
  if rows.any(row => row.size != rows[0].size) { fail :uneven_rows }
  if rows.size > max_side or rows.any(row => row.size > max_side) { fail :too_large }
  Grid { rows }
}

fn parse_cell(text: Str) -> Cell fails GridError {
  if text == "#" { return :block }
  if text == "." { return :empty }
  some([letter]) = letters.of_spelling(text) else fail :bad_cell
  :letter(letter)
}

fn Direction.turned(self) -> Direction {
  match self {
    :across => :down
    :down => :across
  }
}

fn Position.moved(self, direction: Direction, steps: Int) -> Position {
  match direction {
    :across => Position { row: @row, column: @column + steps }
    :down => Position { row: @row + steps, column: @column }
  }
}

// Everything outside the grid counts as a block.
fn Grid.cell(self, at: Position) -> Cell {
  row = @rows.get(at.row) else return :block
  row.get(at.column) else :block
}

// Returns none if no slot runs through the cursor in that direction.
pub fn Grid.select(self, cursor: Position, direction: Direction) -> Selection? {
  slot = try @slot_through(cursor, direction)
  Selection { slot, crossings: @unfinished_crossings(slot), placed: @placed_words() }
}

// Selects each slot that has an empty cell, by row, then by column, and then across before down.
pub fn Grid.open_selections(self) -> List<Selection> {
  var selections = List<Selection>()
  for row, cells in @rows {
    for column in 0..cells.size {
      start = Position { row, column }
      for direction in Direction.all {
        selection = @select(start, direction) else continue
        if selection.slot.start == start and not selection.slot.is_finished() {
          selections.push(selection)
        }
      }
    }
  }

  selections
}

// A crossing counts even if its empty cells are all outside the slot.
fn Grid.unfinished_crossings(self, slot: Slot) -> List<Crossing> {
  var crossings = List<Crossing>()
  for at in 0..slot.pattern.size {
    meeting = slot.start.moved(slot.direction, at)
    other = @slot_through(meeting, slot.direction.turned()) else continue
    if other.is_finished() { continue }
    own_at = match other.direction {
      :across => meeting.column - other.start.column
      :down => meeting.row - other.start.row
    }

    crossings.push(Crossing { slot: other, at, own_at })
  }

  crossings
}

// Returns the slot that runs through a cell, if there is one.
fn Grid.slot_through(self, cursor: Position, direction: Direction) -> Slot? {
  if @cell(cursor) is :block { return none }

  var start = cursor
  while @cell(start.moved(direction, -1)) is not :block { start = start.moved(direction, -1) }
  @slot_from(start, direction)
}

fn Grid.slot_from(self, start: Position, direction: Direction) -> Slot? {
  var pattern = List<Letter?>()
  loop {
    match @cell(start.moved(direction, pattern.size)) {
      :block => break
      :empty => pattern.push(none)
      :letter(letter) => pattern.push(letter)
    }
  }

  if pattern.size < 2 { none } else { Slot { start, direction, pattern } }
}

// Returns the letters of every slot that has no empty cell.
fn Grid.placed_words(self) -> List<List<Letter>> {
  var words = List<List<Letter>>()
  for row, cells in @rows {
    for column in 0..cells.size {
      start = Position { row, column }
      for direction in Direction.all {
        if @cell(start.moved(direction, -1)) is not :block { continue }
        slot = @slot_from(start, direction) else continue
        if slot.is_finished() { words.push(slot.pattern.filter_map(cell => cell)) }
      }
    }
  }

  words
}

fn Slot.is_finished(self) -> Bool { @pattern.all(cell => cell is not none) }
