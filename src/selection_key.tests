import ./grid { Direction, Position, parse }

test "selections have the same key only if they're the same" {
  set_time_limit(120s)
  var seen = Map<List<u8>, Selection>()
  for number in 0..3.pow(9) {
    cells = List.filled_by(9, at => "#.A".bytes[number / 3.pow(at) % 3]).utf8_lossy()
    puzzle = parse(List.filled_by(3, row => "{cells[3 * row..3 * row + 3]}"))
    for direction in Direction.all {
      for middle in 0..3 {
        selection = puzzle.select(Position { row: middle, column: middle }, direction) else continue
        expect seen.get_or_insert(of(selection), selection) == selection
      }
    }
  }
}
