// Whole replies whose suggestions may put a word in the grid again.
import ./asking { limit_of, look_across, request, summary, theme_of }
import ./both { ask, ask_in_turn }
import ./helpers { rows_in }

test "a word is marked if it completes a word that's in the grid, or completes itself" {
  (words, rows) = ("mar mel fel fim", "...#/E###/L#M#/##E#/##L#")
  expect summary(ask(rows, words: words)) == "ok 3: FIM 1, MAR 0 repeats, FEL 0 repeats"
  expect ask(rows, theme_of(["mar"]), words: words).contains(
    `[{"letters":"MAR","spellings":["mar"],"score":0,"recent":false,"theme":true,"repeats":true},`
  )

  across = ask(rows, look_across, words: words)
  expect summary(across) == "ok 3: FIM 1, FEL 0 repeats"
    and across.contains(`"count":3,"surviving":2,`)
}

test "a word is marked if it completes two crossings alike, and each grid has its own marks" {
  (usual, crowded) = (rows_in(".../R#R"), rows_in(".../R#R/###/ÔR#"))
  replies = ask_in_turn(
    [request(usual), request(usual, look_across), request(crowded), request(usual)],
    words: "ama amo ar or",
  )

  expect replies[..3].map(reply => summary(reply)) == [
    "ok 2: AMA 1 repeats, AMO 1",
    "ok 2: AMA 1 repeats, AMO 1",
    "ok 2: AMA 1 repeats, AMO 0 repeats",
  ]
  expect replies[3] == replies[0]
}

test "a word that completes no crossing isn't marked, even if the grid has a word twice already" {
  expect summary(ask(".../.##/.##", words: "mar sol")) == "ok 2: MAR 0, SOL 0"
  expect summary(ask(".../###/SOL/###/SOL", words: "mar sol")) == "ok 1: MAR 1"
  expect summary(ask("A.A/R#R", words: "ama ar")) == "ok 1: AMA 1"
}

test "a crossing whose last empty cell is outside the slot isn't completed" {
  expect summary(ask("A../.#R", words: "ama ar")) == "ok 1: AMA 1"
}

test "the marks count toward the datagram's size" {
  words = List.filled_by(26, n => "a{Char(u8('a' + n))}a")
  reply = ask(".../R#R", limit_of(100), words: words.join(" ") + " ar")
  expect 1320 < reply.size <= 1400
  expect summary(reply)
    == "ok 26: " + words[..16].map(word => "{word.upper_ascii()} 1 repeats").join(", ")
}
