const sample: List<Text> = [
  "Ma.Ã#..",
  ".#.#...",
  "ç......",
]

fn describe(slot: Slot) -> Text {
  "{slot.start.row},{slot.start.column} {letters.pattern_text(slot.pattern)}"
}

fn slot_at(row: Int, column: Int, direction: Direction) -> Text? {
  selection = try parse(sample).select(Position { row, column }, direction)
  describe(selection.slot)
}

test "any cell of a slot selects all of it" {
  expect slot_at(0, each(0..4), :across) == "0,0 MA.A"
  expect slot_at(0, each(5..7), :across) == "0,5 .."
  expect slot_at(each(0..3), 0, :down) == "0,0 M.C"
  expect slot_at(each(1..3), 4, :down) == "1,4 .."
}

test "a block, a lone cell and a place outside the grid have no slot" {
  expect slot_at(0, 4, each(Direction.all)) is none
  expect slot_at(1, 0, :across) is none
  expect slot_at(each(-1, 3, Int.min_value(), Int.max_value()), 0, :down) is none
  expect slot_at(0, each(-1, 7, Int.min_value(), Int.max_value()), :across) is none
}

test "a letter and its separate accent are one cell" {
  expect parse(["A\u{303}.", ".."]).columns == parse(["A.", ".."]).columns
}

test "a malformed grid is refused" {
  expect parse(["...", ".."]) fails :uneven_rows
  expect parse([each(".1", ". ", ".-", ".ﬁ", "\u{303}.", ".\u{303}")]) fails :bad_cell
}

test "a grid may be 40 by 40, and no larger" {
  expect parse(List.filled(40, ".".repeat(40))).rows.count == 40
  expect parse(List.filled(41, ".")) fails :too_large
  expect parse([".".repeat(41)]) fails :too_large
}

test "the placed words are the finished slots, in both directions" {
  placed = parse(["SOL#AR", "Ó#U#.#", "#MAR.A"]).placed_words(_ => true)
  expect placed.map(word => letters.text(word)) == ["SOL", "AR", "SO", "LUA"]
}

fn crossings_at(row: Int, column: Int, direction: Direction) -> List<Text> {
  selection = parse(sample).select(Position { row, column }, direction) else panic("no slot")
  selection.crossings.map(crossing => "{crossing.at}={crossing.own_at} {describe(crossing.slot)}")
}

test "each crossing says which cell it shares with the slot" {
  expect crossings_at(2, 3, :across)
    == ["0=2 0,0 M.C", "2=2 0,2 ...", "4=1 1,4 ..", "5=2 0,5 ...", "6=2 0,6 ..."]
  expect crossings_at(1, 5, :down) == ["0=0 0,5 ..", "1=1 1,4 ...", "2=5 2,0 C......"]
}

test "the open slots are in order of row, then of column, and then across before down" {
  expect parse(sample).open_selections().map(each => describe(each.slot)) == [
    "0,0 MA.A", "0,0 M.C", "0,2 ...", "0,5 ..", "0,5 ...", "0,6 ...", "1,4 ...", "1,4 ..",
    "2,0 C......",
  ]
}

test "a full slot isn't open, and nor is a lone cell" {
  expect parse(["SOL#.", "##U##", "PAZ#."]).open_selections().is_empty()
  expect parse([]).open_selections().is_empty()
}
