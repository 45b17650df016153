// Whole replies to requests that have a theme.
import json
import ./asking { across, down, limit_of, look_across, request, summary, theme_of }
import ./both { ask, ask_in_turn }
import ./helpers { rows_in }

const corner = ".../##./P.."

test "one server's replies follow each request's own theme" {
  rows = rows_in(corner)
  replies = ask_in_turn([
    request(rows, theme_of(["lar"])),
    request(rows, theme_of(["lar"]) + limit_of(1)),
    request(rows, theme_of(["lar"]) + limit_of(0)),
    request(rows, theme_of(["lar", "SOL", "Lar"])),
    request(rows),
    request(rows, theme_of([])),
    request(rows, theme_of(["lar"])),
  ])

  expect replies.map(reply => summary(reply)) == [
    "ok 3: LAR 3 theme, MAR 3, SOL 3",
    "ok 3: LAR 3 theme",
    "ok 3:",
    "ok 3: SOL 3 theme, LAR 3 theme, MAR 3",
    "ok 3: MAR 3, SOL 3, LAR 3",
    "ok 3: MAR 3, SOL 3, LAR 3",
    "ok 3: LAR 3 theme, MAR 3, SOL 3",
  ]
  expect replies[4] == replies[5] and not replies[4].contains("theme")
}

test "only a theme word has the field, and it comes after the recent mark" {
  expect ask(corner, theme_of(["lar"]) + limit_of(2)).ends_with(
    `"suggestions":[{"letters":"LAR","spellings":["lar"],"score":3,"recent":false,"theme":true},`
      + `{"letters":"MAR","spellings":["mar"],"score":3,"recent":false}]}`
  )
}

test "a theme word goes first even if it's recent, and keeps its spelling and its score" {
  reply = ask("...", theme_of(["luz", "Re-u"]) + limit_of(3))
  expect summary(reply) == "ok 10: REU 1 theme, LUZ 0.5 theme, MAR 1"
  expect reply.contains(`["réu"],"score":1,"recent":false,"theme":true}`)
  expect reply.contains(`["luz"],"score":0.5,"recent":true,"theme":true}`)
}

test "a theme word goes first in a look across the grid" {
  reply = ask(corner, look_across + theme_of(["luz"]), down(0, 2))
  expect summary(reply) == "ok 2: LUZ 0.5 theme, LUA 1"
  expect reply.contains(
    `"surviving":2,"next":{"slot":{` + across(0, 0).fields() + `,"pattern":"..."},"surviving":1}`
  )
  expect reply.contains(`"recent":true,"theme":true}`)
}

test "a string that doesn't fit, isn't listed or can't go in a grid is ignored" {
  reply =
    ask("R..", theme_of(["sol", "rua", "pé-de-meia", "r2d", "", "r".repeat(41), "#rei", "r.."]))
  expect reply == ask("R..", theme_of(["sol", "rua", "pé-de-meia", "r2d", ""]))
    and reply == ask("R..")
  expect summary(reply) == "ok 3: RIO 1, REI 1, REU 1"
}

test "a theme word is matched as an entry of the list is" {
  spelling = each("Pe de meia", "PÉ-DE-MEIA", "pe\u{301}demeia", "pé d’emeia.", "\tpé-de-meia\r\n")
  expect summary(ask("........", theme_of([spelling]), words: "cachorro pé-de-meia"))
    == "ok 2: PEDEMEIA 1 theme, CACHORRO 1"
}

test "a byte-order mark is skipped only in a file" {
  expect ask("...", theme_of(["\u{feff}sol"])) == ask("...")
}

test "a theme is a list of up to 20 strings" {
  value = each(
    `"sol"`,
    `["sol",7]`,
    `[null]`,
    `[["sol"]]`,
    "null",
    "true",
    `{}`,
    json.encode(List.filled(21, "sol")),
  )
  expect ask("...", `,"theme":` + value)
    .starts_with(`{"id":1,"status":"bad_request","error":"\"theme`)
  expect summary(ask("...", theme_of(List.filled(20, "sol")) + limit_of(2)))
    == "ok 10: SOL 1 theme, MAR 1"
}

test "a theme word that blocks a crossing, is in the grid or doesn't survive isn't offered" {
  expect ask(corner, theme_of(["rio"])) == ask(corner)
  expect ask(".../###/LAR", theme_of(["lar"])) == ask(".../###/LAR")
  expect ask(corner, look_across + theme_of(["lar"])) == ask(corner, look_across)
  expect ask("M../##./P..", look_across + theme_of(["mar"])) == ask("M../##./P..", look_across)
}

test "a theme word goes first even with a score of 0" {
  expect summary(ask("...#M/.###A", theme_of(["mar"]), words: "mar sol má só"))
    == "ok 2: MAR 0 theme, SOL 1"
}

test "theme words count toward the datagram's size" {
  pairs = List.filled_by(26, n => "{Char(u8('a' + n))}a")
  reply = ask("..", theme_of(pairs[6..]) + limit_of(100), words: pairs.join(" "))
  expect 1330 < reply.size <= 1400
  expect summary(reply)
    == "ok 26: " + pairs[6..23].map(word => "{word.upper_ascii()} 1 theme").join(", ")
}

test "the best theme word is sent even if it's too long for one frame" {
  expect summary(ask("..", theme_of(["ar"]), words: "as a{"-".repeat(1400)}r"))
    == "ok 2: AR 1 theme"
}
