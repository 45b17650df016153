// Whole replies whose suggestions may put a word in the grid again.
import json
import ./helpers { lexicon_of }
import ./plain/lexicon as plain_lexicon
import ./plain/protocol as plain_protocol
import ./protocol { Responder }

// Returns the replies that one server and the plain version agree on.
fn respond_in_turn(list: Str, datagrams: [Text]) -> List<Text> {
  var plain = plain_lexicon.Lexicon.new()
  expect plain.add_words(list.replace(" ", "\n")) == []
  listed = lexicon_of(list)
  var responder = Responder.new(listed)
  datagrams.map(datagram => {
    reply = plain_protocol.respond(plain, datagram) else panic("a request gets a reply")
    expect responder.respond(datagram) and responder.reply == reply.bytes
    reply
  })
}

const look = `,"look":"grid"`

// The rows have slashes between them.
fn request(rows: Str, more: Str = "") -> Text {
  cells = json.encode(rows.split('/').map(row => "{row}"))
  `{"id":1,"grid":` + cells + `,"row":0,"column":0,"direction":"across"` + more + "}"
}

fn ask(list: Str, rows: Str, more: Str = "") -> Text {
  respond_in_turn(list, [request(rows, more)])[0]
}

// Gives a reply's status, count, words and scores. A star marks a word that ends with the field.
fn summary(reply: Str) -> Text {
  message = json.parse(reply)
  suggestions = message.at("suggestions").items().map(each => {
    star = if each.json().ends_with(`,"repeats":true}`) { "*" } else { "" }
    expect each.json().count("repeats") == star.size
    " {each.at("letters").text()}{star} {each.at("score").float()}"
  })

  "{message.at("status").text()} {message.at("count").int()}:{suggestions.join(",")}"
}

test "a word is marked if it completes a word that's in the grid, or completes itself" {
  (list, rows) = ("mar mel fel fim", "...#/E###/L#M#/##E#/##L#")
  expect summary(ask(list, rows)) == "ok 3: FIM 1, MAR* 0, FEL* 0"
  expect ask(list, rows, `,"theme":["mar"]`).contains(
    `[{"letters":"MAR","spellings":["mar"],"score":0,"recent":false,"theme":true,"repeats":true},`
  )

  across = ask(list, rows, look)
  expect summary(across) == "ok 3: FIM 1, FEL* 0" and across.contains(`"count":3,"surviving":2,`)
}

test "a word is marked if it completes two crossings alike, and each grid has its own marks" {
  replies = respond_in_turn("ama amo ar or", [
    request(".../R#R"),
    request(".../R#R", look),
    request(".../R#R/###/ÔR#"),
    request(".../R#R"),
  ])

  expect replies[..3].map(reply => summary(reply))
    == ["ok 2: AMA* 1, AMO 1", "ok 2: AMA* 1, AMO 1", "ok 2: AMA* 1, AMO* 0"]
  expect replies[3] == replies[0]
}

test "a word that completes no crossing isn't marked, even if the grid has a word twice already" {
  expect summary(ask("mar sol", ".../.##/.##")) == "ok 2: MAR 0, SOL 0"
  expect summary(ask("mar sol", ".../###/SOL/###/SOL")) == "ok 1: MAR 1"
  expect summary(ask("ama ar", "A.A/R#R")) == "ok 1: AMA 1"
}

test "a crossing whose last empty cell is outside the slot isn't completed" {
  expect summary(ask("ama ar", "A../.#R")) == "ok 1: AMA 1"
}

test "the marks count toward the datagram's size" {
  words = List.filled_by(26, n => "a{Char(u8('a' + n))}a")
  reply = ask(words.join(" ") + " ar", ".../R#R", `,"limit":100`)
  expect 1320 < reply.size <= 1400
  expect summary(reply) == "ok 26: " + words[..16].map(word => "{word.upper_ascii()}* 1").join(", ")
}
