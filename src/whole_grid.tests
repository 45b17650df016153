// Whole replies to requests that look across the grid.
import json
import ./helpers { lexicon_of }
import ./plain/lexicon as plain_lexicon
import ./plain/protocol as plain_protocol
import ./protocol { Responder }

const words = "mar sol rio rei réu luz lua lar paz pia"

// Returns the reply that the server and the plain version agree on.
fn respond(datagram: Str) -> Text {
  var plain = plain_lexicon.Lexicon.new()
  expect plain.add_words(words.replace(" ", "\n")) == [] and plain.mark_recent("luz") == []
  reply = plain_protocol.respond(plain, datagram) else panic("a request gets a reply")
  listed = lexicon_of(words, recent: "luz")
  var responder = Responder.new(listed)
  expect responder.respond(datagram) and responder.reply == reply.bytes
  reply
}

const look = `,"look":"grid"`

// The rows have slashes between them. A place is a row, a column and a direction.
fn ask(rows: Str, place: Str = "0 0 across", more: Str = look) -> Text {
  cells = json.encode(rows.split('/').map(row => "{row}"))
  respond(`{"id":1,"grid":` + cells + "," + place_fields(place) + more + "}")
}

fn place_fields(place: Str) -> Text {
  [row, column, direction, ..] = place.words().list() else panic("a place has three parts")
  "\"row\":{row},\"column\":{column},\"direction\":\"{direction}\""
}

// A slot is its place and then its pattern.
fn slot(text: Str) -> Text {
  "\{{place_fields(text)},\"pattern\":\"{text.cut_last(' ').1 else ""}\"}"
}

fn head(status: Str, selected: Str, count: Int) -> Text {
  "\{\"id\":1,\"status\":\"{status}\",\"slot\":{slot(selected)},\"count\":{count}"
}

fn surviving(count: Int) -> Text { ",\"surviving\":{count}" }

fn dead(text: Str) -> Text { surviving(0) + ",\"dead\":{slot(text)}" }

fn next(text: Str, count: Int) -> Text { ",\"next\":\{\"slot\":{slot(text)}{surviving(count)}}" }

fn suggesting(scored: [(Str, F64)]) -> Text {
  views = scored.map(((word, score)) => {
    "\{\"letters\":\"{word.upper_ascii()}\",\"spellings\":[\"{word}\"],\"score\":{score},"
      + "\"recent\":{word == "luz"}}"
  })

  `,"suggestions":[` + views.join(",") + "]}"
}

test "only the word that survives is offered" {
  expect ask(".../##./P..")
    == head("ok", "0 0 across ...", 3)
      + surviving(1)
      + next("0 0 across ...", 1)
      + suggesting([("sol", 2.0)])
}

test "looking at the crossings is the default, and has none of the new fields" {
  expect ask(".../##./P..", more: each("", `,"look":"crossings"`))
    == head("ok", "0 0 across ...", 3) + suggesting([("mar", 3.0), ("sol", 3.0), ("lar", 3.0)])
}

test "any other look is refused" {
  expect ask(
    ".../##./P..",
    more: `,"look":` + each(`"deep"`, `"Grid"`, `""`, "null", "1", `["grid"]`),
  ).starts_with(`{"id":1,"status":"bad_request","error":"\"look\": `)
}

test "a score counts only surviving words, and the limit cuts only the suggestions" {
  start = head("ok", "0 2 down ...", 2) + surviving(2) + next("0 0 across ...", 1)
  expect ask(".../##./P..", "0 2 down") == start + suggesting([("lua", 1.0), ("luz", 0.5)])
  expect ask(".../##./P..", "0 2 down", look + `,"limit":0`) == start + suggesting([])
}

test "a valid candidate in a dead grid is a dead end" {
  expect ask("M../##./P..")
    == head("dead_end", "0 0 across M..", 1) + dead("0 2 down ...") + suggesting([])
}

test "of two slots that run out in one round, the upper is named, with any status" {
  expect ask("MAR/##./P..")
    == head("already_in_grid", "0 0 across MAR", 0) + dead("0 2 down R..") + suggesting([])
  expect ask("MAR/##./P..", "2 0 across")
    == head("blocked", "2 0 across P..", 0)
      + dead("0 2 down R..")
      + `,"suggestions":[],"blocked_by":[{"at":2,"slot":`
      + slot("0 2 down R..")
      + `,"accepts":"IOU"}]}`
  expect ask("X../##./P..")
    == head("no_word_fits", "0 0 across X..", 0) + dead("0 0 across X..") + suggesting([])
}

test "on a full slot, the reply says where to go next, if any slot is open" {
  start = head("already_in_grid", "0 0 across SOL", 0) + surviving(0)
  expect ask("SOL/##./P..") == start + next("0 2 down L..", 2) + suggesting([])
  expect ask("SOL/##U/PAZ") == start + suggesting([])
}

test "a word that needs a placed word a second time is counted, but doesn't survive" {
  expect ask("S../##./##Z/###/LUZ")
    == head("dead_end", "0 0 across S..", 1) + dead("0 0 across S..") + suggesting([])
}

test "a slot that doesn't touch the selected one can make the grid dead" {
  expect ask(".../###/X..")
    == head("dead_end", "0 0 across ...", 10) + dead("2 0 across X..") + suggesting([])
}

test "a full slot needn't be a listed word" {
  expect ask(".../###/XYZ", more: look + `,"limit":2`)
    == head("ok", "0 0 across ...", 10)
      + surviving(10)
      + next("0 0 across ...", 10)
      + suggesting([("mar", 1.0), ("sol", 1.0)])
  expect ask(".../###/XYZ", "2 0 across")
    == head("no_word_fits", "2 0 across XYZ", 0)
      + surviving(0)
      + next("0 0 across ...", 10)
      + suggesting([])
}

test "the slot that ran out soonest is named, though one above it was about to" {
  expect ask("MAR/##./P../###/X..").contains(dead("4 0 across X.."))
}

test "a tie goes to the topmost row, then the leftmost column, then across" {
  expect ask("####X/X..#./####.", "1 0 across").contains(dead("0 4 down X.."))
  expect ask("X#X../.####/.####", "0 2 across").contains(dead("0 0 down X.."))
  expect ask("X../.##/.##", "0 0 down").contains(dead("0 0 across X.."))
  expect ask("P../.##/.##", "0 0 down").contains(next("0 0 across P..", 2))
}

test "a word survives in two slots, and isn't its own crossing's choice" {
  expect ask("S../.##/.##")
    == head("ok", "0 0 across S..", 1)
      + surviving(1)
      + next("0 0 across S..", 1)
      + suggesting([("sol", 0.0)])
}

test "a word that fits its crossing, but doesn't survive there, takes no choice from it" {
  // Going down, only LAR survives.
  expect ask("L../.##/.EI").ends_with(suggesting([("lua", 1.0), ("luz", 0.5), ("lar", 0.0)]))
}
