// Whole replies to requests that have a theme.
import json
import ./helpers { lexicon_of }
import ./plain/lexicon as plain_lexicon
import ./plain/protocol as plain_protocol
import ./protocol { Responder }

const words = "mar sol rio rei réu luz lua lar paz pia"

// Returns the replies that one server and the plain version agree on. Only luz is recent.
fn respond_in_turn(datagrams: [Text], list: Str = words) -> List<Text> {
  var plain = plain_lexicon.Lexicon.new()
  expect plain.add_words(list.replace(" ", "\n")) == [] and plain.mark_recent("luz") == []
  listed = lexicon_of(list, recent: "luz")
  var responder = Responder.new(listed)
  datagrams.map(datagram => {
    reply = plain_protocol.respond(plain, datagram) else panic("a request gets a reply")
    expect responder.respond(datagram) and responder.reply == reply.bytes
    reply
  })
}

const top_left = `"row":0,"column":0,"direction":"across"`
const look = `,"look":"grid"`

// The rows have slashes between them.
fn request(rows: Str, more: Str = "", place: Str = top_left) -> Text {
  `{"id":1,"grid":` + json.encode(rows.split('/').map(row => "{row}")) + "," + place + more + "}"
}

fn ask(rows: Str, more: Str = "", list: Str = words) -> Text {
  respond_in_turn([request(rows, more)], list)[0]
}

fn theme(spellings: List<Text>) -> Text { `,"theme":` + json.encode(spellings) }

// Gives a reply's status, count, words and scores. A star marks a word that has `"theme":true`.
fn summary(reply: Str) -> Text {
  message = json.parse(reply)
  suggestions = message.at("suggestions").items().map(each => {
    star = if each.json().ends_with(`,"theme":true}`) { "*" } else { "" }
    " {each.at("letters").text()}{star} {each.at("score").float()}"
  })

  "{message.at("status").text()} {message.at("count").int()}:{suggestions.join(",")}"
}

const corner = ".../##./P.."

test "one server's replies follow each request's own theme" {
  replies = respond_in_turn([
    request(corner, theme(["lar"])),
    request(corner, theme(["lar"]) + `,"limit":1`),
    request(corner, theme(["lar"]) + `,"limit":0`),
    request(corner, theme(["lar", "SOL", "Lar"])),
    request(corner),
    request(corner, theme([])),
    request(corner, theme(["lar"])),
  ])

  expect replies.map(reply => summary(reply)) == [
    "ok 3: LAR* 3, MAR 3, SOL 3",
    "ok 3: LAR* 3",
    "ok 3:",
    "ok 3: SOL* 3, LAR* 3, MAR 3",
    "ok 3: MAR 3, SOL 3, LAR 3",
    "ok 3: MAR 3, SOL 3, LAR 3",
    "ok 3: LAR* 3, MAR 3, SOL 3",
  ]
  expect replies[4] == replies[5] and not replies[4].contains("theme")
}

test "only a theme word has the field, and it comes after the recent mark" {
  expect ask(corner, theme(["lar"]) + `,"limit":2`).ends_with(
    `"suggestions":[{"letters":"LAR","spellings":["lar"],"score":3,"recent":false,"theme":true},`
      + `{"letters":"MAR","spellings":["mar"],"score":3,"recent":false}]}`
  )
}

test "a theme word goes first even if it's recent, and keeps its spelling and its score" {
  reply = ask("...", theme(["luz", "Re-u"]) + `,"limit":3`)
  expect summary(reply) == "ok 10: REU* 1, LUZ* 0.5, MAR 1"
  expect reply.contains(`["réu"],"score":1,"recent":false,"theme":true}`)
  expect reply.contains(`["luz"],"score":0.5,"recent":true,"theme":true}`)
}

test "a theme word goes first in a look across the grid" {
  down = `"row":0,"column":2,"direction":"down"`
  reply = respond_in_turn([request(corner, look + theme(["luz"]), down)])[0]
  expect summary(reply) == "ok 2: LUZ* 0.5, LUA 1"
  expect reply.contains(
    `"surviving":2,"next":{"slot":{` + top_left + `,"pattern":"..."},"surviving":1}`
  )
  expect reply.contains(`"recent":true,"theme":true}`)
}

test "a string that doesn't fit, isn't listed or can't go in a grid is ignored" {
  reply = ask("R..", theme(["sol", "rua", "pé-de-meia", "r2d", "", "r".repeat(41), "#rei", "r.."]))
  expect reply == ask("R..", theme(["sol", "rua", "pé-de-meia", "r2d", ""])) and reply == ask("R..")
  expect summary(reply) == "ok 3: RIO 1, REI 1, REU 1"
}

test "a theme word is matched as an entry of the list is" {
  spelling = each("Pe de meia", "PÉ-DE-MEIA", "pe\u{301}demeia", "pé d’emeia.", "\tpé-de-meia\r\n")
  expect summary(ask("........", theme([spelling]), "cachorro pé-de-meia"))
    == "ok 2: PEDEMEIA* 1, CACHORRO 1"
}

test "a byte-order mark is skipped only in a file" {
  expect ask("...", theme(["\u{feff}sol"])) == ask("...")
}

test "a theme is a list of up to 20 strings" {
  value = each(
    `"sol"`,
    `["sol",7]`,
    `[null]`,
    `[["sol"]]`,
    "null",
    "true",
    `{}`,
    json.encode(List.filled(21, "sol")),
  )
  expect ask("...", `,"theme":` + value)
    .starts_with(`{"id":1,"status":"bad_request","error":"\"theme`)
  expect summary(ask("...", theme(List.filled(20, "sol")) + `,"limit":2`)) == "ok 10: SOL* 1, MAR 1"
}

test "a theme word that blocks a crossing, is in the grid or doesn't survive isn't offered" {
  expect ask(corner, theme(["rio"])) == ask(corner)
  expect ask(".../###/LAR", theme(["lar"])) == ask(".../###/LAR")
  expect ask(corner, look + theme(["lar"])) == ask(corner, look)
  expect ask("M../##./P..", look + theme(["mar"])) == ask("M../##./P..", look)
}

test "a theme word goes first even with a score of 0" {
  expect summary(ask("...#M/.###A", theme(["mar"]), "mar sol má só")) == "ok 2: MAR* 0, SOL 1"
}

test "theme words count toward the datagram's size" {
  pairs = List.filled_by(26, n => "{Char(u8('a' + n))}a")
  reply = ask("..", theme(pairs[6..].list()) + `,"limit":100`, pairs.join(" "))
  expect 1330 < reply.size <= 1400
  expect summary(reply)
    == "ok 26: " + pairs[6..23].map(word => "{word.upper_ascii()}* 1").join(", ")
}

test "the best theme word is sent even if it's too long for one frame" {
  expect summary(ask("..", theme(["ar"]), "as a{"-".repeat(1400)}r")) == "ok 2: AR* 1"
}
