// Compares the server's replies with those of the plain version in plain/, byte for byte.
import json
import random { Rng }
import ./lexicon { Lexicon }
import ./plain/lexicon as plain_lexicon
import ./plain/protocol as plain_protocol
import ./price_list
import ./protocol { Responder }
import ./word_list

type Lists { fast: Lexicon, plain: plain_lexicon.Lexicon }

fn Lists.new(words: Str, recent: Str) -> Lists {
  (word_lines, recent_lines) = (word_list.parse(words), word_list.parse(recent))
  var plain = plain_lexicon.Lexicon.new()
  expect word_lines.unusable == plain.add_words(words)
  expect recent_lines.unusable == plain.mark_recent(recent)
  fast = Lexicon.new(word_lines, recent_lines)
  expect fast.word_count() == plain.word_count()
  Lists { fast, plain }
}

// One responder answers all of a test's requests, so what it remembers is tested too.
type Both { fast: Responder, plain: read plain_lexicon.Lexicon }

fn Both.new(lists: Lists) -> Both { Both { fast: Responder.new(lists.fast), plain: lists.plain } }

// Returns the reply that they agree on, which is empty if there's none.
fn Both.reply(edit self, datagram: [u8]) -> Text {
  expected = plain_protocol.respond(@plain, datagram)
  expect @fast.respond(datagram) == (expected is not none)
  if expected is some(text) { expect @fast.reply == text.bytes }
  expected else ""
}

fn request(rows: [Text], row: Int, column: Int, direction: Str, limit: Int) -> Text {
  "\{\"id\":{row - column},\"grid\":{json.encode(rows.list())},\"row\":{row},\"column\":{column},"
    + "\"direction\":\"{direction}\",\"limit\":{limit}}"
}

fn looking_across(datagram: Str) -> Text { datagram.replace("}", `,"look":"grid"}`) }

fn with_theme(datagram: Str, theme: List<Text>) -> Text {
  datagram.trim_suffix("}") + `,"theme":` + json.encode(theme) + "}"
}

fn pick(edit rng: Rng, choices: [Str]) -> Text { "{choices[rng.below(choices.size)]}" }

fn random_text(edit rng: Rng, pieces: [Str], size: Size) -> Text {
  List.filled_by(size, _ => pick(edit rng, pieces)).join("")
}

// As in a real list, some letters are much commoner than others.
const common: List<Str> = [
  "a", "a", "a", "a", "ã", "e", "e", "é", "o", "o", "s", "s", "r", "ç", "M", "z",
]

fn random_words(edit rng: Rng, count: Size, lengths: [Size]) -> List<Text> {
  List.filled_by(count, _ => {
    length = lengths[rng.below(lengths.size)]
    random_text(edit rng, common, length)
  })
}

// Fills a grid from empty, mostly with the best suggestions, and counts each status that it sees.
fn fill_grid(edit both: Both, edit rng: Rng, side: Size, edit statuses: Map<Text, Int>) {
  cells: List<Str> = [".", ".", ".", ".", "#"]
  var rows = List.filled_by(side, _ => random_text(edit rng, cells, side))
  for _ in 0..side * 8 {
    direction = pick(edit rng, ["across", "down"])
    limit = if rng.below(8) == 0 { rng.below(101) } else { rng.below(21) }
    reply =
      json.parse(both.reply(request(rows, rng.below(side), rng.below(side), direction, limit)))
    statuses.increment(reply.at("status").text())
    slot = reply.root().get("slot") else continue
    if rng.below(2) == 0 { continue }

    best = reply.at("suggestions").item(0).at("letters").text() catch _ {
      random_text(edit rng, ["A", "E", "S", "Z"], side)
    }

    (row, column) = (slot.at("row").int(), slot.at("column").int())
    for at, cell in slot.at("pattern").text().bytes {
      (y, x) = if direction == "across" { (row, column + at) } else { (row + at, column) }
      if cell == '.' { rows[y].replace_range(x, x + 1, best[at..at + 1]) }
    }
  }
}

test "grids that are filled from empty get the same replies" {
  set_time_limit(120s)
  var statuses = Map<Text, Int>(), rng = random.new(1)
  for word_count in [100, 1000, 20_000] {
    words = random_words(edit rng, word_count, [2, 3, 4, 5, 6, 6, 7, 7, 7, 7])
    lists = Lists.new(words.join("\n"), words[..word_count / 10].join("\n"))
    var both = Both.new(lists)
    for _ in 0..5 { fill_grid(edit both, edit rng, 7, edit statuses) }
  }

  expect statuses.size == 5 and statuses.all((_, count) => count >= 10)
}

// Follows `next` from an empty grid, mostly with the best word, until the grid is finished or dead.
// Returns which, and the number of words that were placed.
fn follow_next(edit both: Both, edit rng: Rng, take rows: List<Text>) -> (Text, Int) {
  var row = 0, column = 0, direction = "across", placed = 0
  loop {
    datagram = request(rows, row, column, direction, 1 + rng.below(30))
    _ = both.reply(datagram)
    reply = json.parse(both.reply(looking_across(datagram)))
    if reply.root().get("dead") is not none { return ("dead", placed) }
    next = reply.root().get("next") else return ("finished", placed)
    suggestions = reply.at("suggestions").items().list()
    if not suggestions.is_empty() {
      word =
        suggestions[if rng.below(4) == 0 { suggestions.size - 1 } else { 0 }].at("letters").text()
      for at in 0..word.size {
        (y, x) = if direction == "across" { (row, column + at) } else { (row + at, column) }
        rows[y].replace_range(x, x + 1, word[at..at + 1])
      }

      placed += 1
    }

    slot = next.at("slot")
    (row, column, direction) =
      (slot.at("row").int(), slot.at("column").int(), slot.at("direction").text())
  }
}

test "grids that are filled by looking across them get the same replies" {
  set_time_limit(120s)
  var endings = Map<Text, Int>(), total = 0, rng = random.new(5)
  cells: List<Str> = [".", ".", ".", "#"]
  for word_count in [500, 3000, 40_000] {
    words = random_words(edit rng, word_count, [2, 3, 4, 5, 6, 6, 7, 7, 7, 7])
    lists = Lists.new(words.join("\n"), words[..word_count / 10].join("\n"))
    var both = Both.new(lists)
    for _ in 0..8 {
      var rows = List.filled_by(7, _ => random_text(edit rng, cells, 7))
      rows[0].replace_range(0, 2, "..")
      (ending, placed) = follow_next(edit both, edit rng, rows)
      endings.increment(ending)
      total += placed
    }
  }

  expect endings["dead"] >= 3 and endings["finished"] >= 3 and total >= 200
}

test "editors with different themes, who ask about the same slots, get the same replies" {
  set_time_limit(120s)
  var rng = random.new(6), starred = 0
  cells = ". . . . . . . . . . # # A S".words().list()
  for word_count in [300, 20_000] {
    words = random_words(edit rng, word_count, [2, 3, 4, 5, 5, 5])
    lists = Lists.new(words.join("\n"), words[..word_count / 10].join("\n"))
    themes = [0, 1, 20, 20].map(size => List.filled_by(size, _ => words[rng.below(word_count)]))
    var both = Both.new(lists)
    for _ in 0..30 {
      rows = List.filled_by(5, _ => random_text(edit rng, cells, 5))
      datagram = request(rows, rng.below(5), rng.below(5), "across", rng.below(25))
      for _ in 0..10 {
        asked = if rng.below(4) == 0 { looking_across(datagram) } else { datagram }
        starred += both.reply(with_theme(asked, themes[rng.below(4)])).count(`"theme":true`)
      }
    }
  }

  expect starred >= 200
}

test "a theme that repeats a list's odd lines names every word that they hold" {
  set_time_limit(120s)
  var rng = random.new(7), starred = 0
  for _ in 0..300 {
    lines = List.filled_by(20, _ => random_text(edit rng, odd.split('|').list(), 3))
    lists = Lists.new(lines.join("\n"), "")

    // Byte-order marks belong to the file, and not to its words.
    theme = lines.map(line => line.replace("\u{feff}", ""))
    var both = Both.new(lists)
    for length in 2..5 {
      reply = both.reply(with_theme(request([".".repeat(length)], 0, 0, "across", 100), theme))
      _ = both.reply(with_theme(request([".".repeat(length)], 0, 0, "across", 100), lines))
      expect reply.count(`"theme":true`) == reply.count(`"letters"`)
      starred += reply.count(`"theme":true`)
    }
  }

  expect starred >= 200
}

test "long words that differ only near the end get the same replies" {
  var rng = random.new(2)
  length = each(9, 13, 17, 40)
  words = random_words(edit rng, 600, [4]).map(ending => "a".repeat(length - 4) + ending)
  lists = Lists.new(words.join("\n"), words[..60].join("\n"))
  var both = Both.new(lists)
  for placed in words[..10] {
    rows = [".".repeat(length), "#".repeat(length), placed]
    expect both.reply(request(rows, 0, 0, "across", 100)).contains(`"ok"`)
  }

  expect both.reply(request(List.filled(length, ".".repeat(length)), 0, 0, "down", 9)) != ""
}

// Here and in `damage`, the pieces have a bar between them.
const odd = "a|a|o|O|á|à|â|ã|Á|Ã|Õ|ü|Ç|ñ|ª|×|ß|ﬁ|ａ|a\u{303}|\u{301}|\u{34f}|\u{fe0f}|-|-|\u{2010}|"
  + "'|’|.| |\u{a0}|\t|\r|\u{85}|\u{2028}|\u{feff}|#|1|\"|\0|@|[|`|\{"

test "lists with odd lines and spellings get the same replies" {
  set_time_limit(120s)
  var rng = random.new(3)
  for _ in 0..60 {
    lines = List.filled_by(150, _ => {
      size = rng.below(5)
      random_text(edit rng, odd.split('|').list(), size) + pick(edit rng, ["\n", "\n", "\r\n", ""])
    })

    lists = Lists.new(lines.join(""), lines[100..].join(""))
    var both = Both.new(lists)
    for length in 2..6 {
      _ = both.reply(request([".".repeat(length)], 0, 0, "across", 100))
    }
  }
}

const samples: List<Str> = [
  `{"id":10,"grid":["M.Ç.","#.#."],"row":0,"column":2,"direction":"across","limit":5}`,
  `{"direction": "down", "column": 3, "row": 1, "grid": ["m.\u00e7.", "#.#."], "id": -7}`,
  `{"id":2,"grid":["M.Ç.","#.#."],"row":0,"column":2,"direction":"across","look":"grid"}`,
  `{"id":3,"grid":["M.Ç.","#.#."],"row":0,"column":2,"direction":"across","theme":["moça","a"]}`,
]

const damage = "| |\n|\t|\u{c}|ã|×|\u{303}|"
  + `0|1|-|+|.|.0|e1|#|,|:|"|\|[|]|{|}|A|\u0041|\u0303|\n|null|"",|"....",|9223372036854775807|`
  + `"id":3,|"limit":2,|"grid":[],|"status":1,`

test "damaged requests get the same replies" {
  set_time_limit(120s)
  lists = Lists.new("maçã\nmoça\nar\nas\nos", "as")
  var both = Both.new(lists)
  for sample in samples {
    for at in 0..=sample.size {
      for lost in 0..3 {
        rest = sample.bytes[min(at + lost, sample.size)..]
        for noise in damage.split('|') { _ = both.reply(concat([sample.bytes[..at], noise, rest])) }
      }
    }
  }
}

test "every character up to U+0400 is read the same way in a grid" {
  lists = Lists.new("ar\nas\nos", "")
  var both = Both.new(lists)
  for code in 0..0x400 {
    char = try Char.of(u32(code))
    for row in ["{char}.", "{char}", "A{char}", "ã{char}."] {
      _ = both.reply(request([row], 0, 0, "across", 1))
    }
  }
}

test "a reply is cut at the same place, whatever the size of its id or its words" {
  set_time_limit(120s)
  length = each(2, 3, 9, 40)
  var rng = random.new(length)
  words = random_words(edit rng, 60, [length])
  lists = Lists.new(words.join("\n"), "")
  var both = Both.new(lists)
  for digits in 0..19 {
    datagram = request([".".repeat(length)], 0, 0, "across", 100)
    longer = datagram.replace(`"id":0`, "\"id\":-1{"0".repeat(digits)}")
    _ = both.reply(longer)
    _ = both.reply(looking_across(longer))
    _ = both.reply(with_theme(longer, words[..digits + 1].list()))
  }
}

test "the shortest suggestions that there can be are all sent" {
  // U+2167 is one character for VIII, so these spellings have fewer bytes than letters.
  ending = each("b", "\u{2167}".repeat(9))
  words = List.filled_by(26, n => "{Char(u8('a' + n))}{ending}")
  lists = Lists.new(words.join("\n"), "")
  var both = Both.new(lists)
  for length in [2, 37] {
    _ = both.reply(request(List.filled(length, "."), 0, 0, "down", 100))
  }
}

test "a slot's answer changes when a word is placed elsewhere, and changes back when it's erased" {
  lists = Lists.new("mar\nsol\nmá\nsó\nse", "")
  var both = Both.new(lists)
  replies = ["....", "#MAR", "SO#.", "....", "SO#."].map(last => {
    both.reply(request(["...#", ".###", "####", "{last}"], 0, 0, "across", 5))
  })

  expect Set.of(replies).size == 3
}

test "a shelf of several batches gets the same replies" {
  set_time_limit(120s)
  var rng = random.new(4), statuses = Map<Text, Int>()
  words = random_words(edit rng, 60_000, [8]) + random_words(edit rng, 600, [2, 3, 4, 5, 6, 7])
  lists = Lists.new(words.join("\n"), words[..6000].join("\n"))
  expect lists.fast.shelf(8).block_count > 2 * price_list.batch_size
  var both = Both.new(lists)

  cells = ". . . . . . . . . . . . # A S".words().list()

  // The slot is empty, and each of its crossings may have a letter or be cut short.
  for _ in 0..30 {
    var rows = List.filled_by(8, _ => random_text(edit rng, cells, 8))
    rows[0] = "........"
    statuses.increment(
      json.parse(both.reply(request(rows, 0, 0, "across", 100))).at("status").text()
    )
  }

  expect statuses["ok"] >= 15
}
