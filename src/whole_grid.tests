// Whole replies to requests that look across the grid.
import ./asking { Cursor, across, down, limit_of, look_across }
import ./both { ask }

fn slot(start: Cursor, pattern: Str) -> Text { "\{{start.fields()},\"pattern\":\"{pattern}\"}" }

fn head(status: Str, start: Cursor, pattern: Str, count: Int) -> Text {
  "\{\"id\":1,\"status\":\"{status}\",\"slot\":{slot(start, pattern)},\"count\":{count}"
}

fn surviving(count: Int) -> Text { ",\"surviving\":{count}" }

fn dead(start: Cursor, pattern: Str) -> Text { surviving(0) + ",\"dead\":{slot(start, pattern)}" }

fn next(start: Cursor, pattern: Str, count: Int) -> Text {
  ",\"next\":\{\"slot\":{slot(start, pattern)}{surviving(count)}}"
}

fn suggesting(scored: [(Str, F64)]) -> Text {
  views = scored.map(((word, score)) => {
    "\{\"letters\":\"{word.upper_ascii()}\",\"spellings\":[\"{word}\"],\"score\":{score},"
      + "\"recent\":{word == "luz"}}"
  })

  `,"suggestions":[` + views.join(",") + "]}"
}

test "only the word that survives is offered" {
  expect ask(".../##./P..", look_across)
    == head("ok", across(0, 0), "...", 3)
      + surviving(1)
      + next(across(0, 0), "...", 1)
      + suggesting([("sol", 2.0)])
}

test "looking at the crossings is the default, and has none of the new fields" {
  expect ask(".../##./P..", more: each("", `,"look":"crossings"`))
    == head("ok", across(0, 0), "...", 3) + suggesting([("mar", 3.0), ("sol", 3.0), ("lar", 3.0)])
}

test "any other look is refused" {
  expect ask(
    ".../##./P..",
    more: `,"look":` + each(`"deep"`, `"Grid"`, `""`, "null", "1", `["grid"]`),
  ).starts_with(`{"id":1,"status":"bad_request","error":"\"look\": `)
}

test "a score counts only surviving words, and the limit cuts only the suggestions" {
  start = head("ok", down(0, 2), "...", 2) + surviving(2) + next(across(0, 0), "...", 1)
  expect ask(".../##./P..", look_across, down(0, 2))
    == start + suggesting([("lua", 1.0), ("luz", 0.5)])
  expect ask(".../##./P..", look_across + limit_of(0), down(0, 2)) == start + suggesting([])
}

test "a valid candidate in a dead grid is a dead end" {
  expect ask("M../##./P..", look_across)
    == head("dead_end", across(0, 0), "M..", 1) + dead(down(0, 2), "...") + suggesting([])
}

test "of two slots that run out in one round, the upper is named, with any status" {
  expect ask("MAR/##./P..", look_across)
    == head("already_in_grid", across(0, 0), "MAR", 0) + dead(down(0, 2), "R..") + suggesting([])
  expect ask("MAR/##./P..", look_across, across(2, 0))
    == head("blocked", across(2, 0), "P..", 0)
      + dead(down(0, 2), "R..")
      + `,"suggestions":[],"blocked_by":[{"at":2,"slot":`
      + slot(down(0, 2), "R..")
      + `,"accepts":"IOU"}]}`
  expect ask("X../##./P..", look_across)
    == head("no_word_fits", across(0, 0), "X..", 0) + dead(across(0, 0), "X..") + suggesting([])
}

test "on a full slot, the reply says where to go next, if any slot is open" {
  start = head("already_in_grid", across(0, 0), "SOL", 0) + surviving(0)
  expect ask("SOL/##./P..", look_across) == start + next(down(0, 2), "L..", 2) + suggesting([])
  expect ask("SOL/##U/PAZ", look_across) == start + suggesting([])
}

test "a word that needs a placed word a second time is counted, but doesn't survive" {
  expect ask("S../##./##Z/###/LUZ", look_across)
    == head("dead_end", across(0, 0), "S..", 1) + dead(across(0, 0), "S..") + suggesting([])
}

test "a slot that doesn't touch the selected one can make the grid dead" {
  expect ask(".../###/X..", look_across)
    == head("dead_end", across(0, 0), "...", 10) + dead(across(2, 0), "X..") + suggesting([])
}

test "a full slot needn't be a listed word" {
  expect ask(".../###/XYZ", look_across + limit_of(2))
    == head("ok", across(0, 0), "...", 10)
      + surviving(10)
      + next(across(0, 0), "...", 10)
      + suggesting([("mar", 1.0), ("sol", 1.0)])
  expect ask(".../###/XYZ", look_across, across(2, 0))
    == head("no_word_fits", across(2, 0), "XYZ", 0)
      + surviving(0)
      + next(across(0, 0), "...", 10)
      + suggesting([])
}

test "the slot that ran out soonest is named, though one above it was about to" {
  expect ask("MAR/##./P../###/X..", look_across).contains(dead(across(4, 0), "X.."))
}

test "a tie goes to the topmost row, then the leftmost column, then across" {
  expect ask("####X/X..#./####.", look_across, across(1, 0)).contains(dead(down(0, 4), "X.."))
  expect ask("X#X../.####/.####", look_across, across(0, 2)).contains(dead(down(0, 0), "X.."))
  expect ask("X../.##/.##", look_across, down(0, 0)).contains(dead(across(0, 0), "X.."))
  expect ask("P../.##/.##", look_across, down(0, 0)).contains(next(across(0, 0), "P..", 2))
}

test "a word survives in two slots, and isn't its own crossing's choice" {
  expect ask("S../.##/.##", look_across)
    == head("ok", across(0, 0), "S..", 1)
      + surviving(1)
      + next(across(0, 0), "S..", 1)
      + suggesting([("sol", 0.0)])
}

test "a word that fits its crossing, but doesn't survive there, takes no choice from it" {
  // Going down, only LAR survives.
  expect ask("L../.##/.EI", look_across)
    .ends_with(suggesting([("lua", 1.0), ("luz", 0.5), ("lar", 0.0)]))
}
