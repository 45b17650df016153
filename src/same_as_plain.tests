// Compares the server's replies with those of the plain version in plain/, byte for byte.
import json
import random { Rng }
import ./asking { Cursor, across, down, limit_of, look_across, request, theme_of }
import ./both { Both, Lists }
import ./grid { Direction }
import ./helpers { pick, random_text }
import ./price_list

// As in a real list, some letters are much commoner than others.
const common: List<Str> = [
  "a", "a", "a", "a", "ã", "e", "e", "é", "o", "o", "s", "s", "r", "ç", "M", "z",
]

fn random_words(edit rng: Rng, count: Size, lengths: [Size]) -> List<Text> {
  List.filled_by(count, _ => {
    length = lengths[rng.below(lengths.size)]
    random_text(edit rng, common, length)
  })
}

// The id varies with the cursor, so that replies have ids of each sign.
fn request_at(rows: [Text], cursor: Cursor, more: Str) -> Text {
  request(rows, more, cursor, id: cursor.row - cursor.column)
}

fn start_of(slot: json.Node) -> Cursor {
  direction = Direction.from_name(slot.at("direction").text()) else panic("a slot has a direction")
  Cursor { row: slot.at("row").int(), column: slot.at("column").int(), direction }
}

// Returns the row and the column that are this many cells on.
fn cell_of(start: Cursor, at: Size) -> (Int, Int) {
  if start.direction is :across {
    (start.row, start.column + at)
  } else {
    (start.row + at, start.column)
  }
}

// Fills a grid from empty, mostly with the best suggestions, and counts each status that it sees.
fn fill_grid(edit both: Both, edit rng: Rng, side: Size, edit statuses: Map<Text, Int>) {
  cells: List<Str> = [".", ".", ".", ".", "#"]
  var rows = List.filled_by(side, _ => random_text(edit rng, cells, side))
  for _ in 0..side * 8 {
    direction = Direction.all[rng.below(2)]
    limit = if rng.below(8) == 0 { rng.below(101) } else { rng.below(21) }
    cursor = Cursor { row: rng.below(side), column: rng.below(side), direction }
    reply = json.parse(both.reply(request_at(rows, cursor, limit_of(limit))))
    statuses.increment(reply.at("status").text())
    slot = reply.root().get("slot") else continue
    if rng.below(2) == 0 { continue }

    best = reply.at("suggestions").item(0).at("letters").text() catch _ {
      random_text(edit rng, ["A", "E", "S", "Z"], side)
    }

    for at, cell in slot.at("pattern").text().bytes {
      (y, x) = cell_of(start_of(slot), at)
      if cell == '.' { rows[y].replace_range(x, x + 1, best[at..at + 1]) }
    }
  }
}

test "grids that are filled from empty get the same replies" {
  set_time_limit(120s)
  var statuses = Map<Text, Int>(), rng = random.new(1)
  for word_count in [100, 1000, 20_000] {
    words = random_words(edit rng, word_count, [2, 3, 4, 5, 6, 6, 7, 7, 7, 7])
    lists = Lists.new(words.join("\n"), words[..word_count / 10].join("\n"))
    var both = Both.new(lists)
    for _ in 0..5 { fill_grid(edit both, edit rng, 7, edit statuses) }
  }

  expect statuses.size == 5 and statuses.all((_, count) => count >= 10)
}

// Follows `next` from an empty grid, mostly with the best word, until the grid is finished or dead.
// Returns which, and the number of words that were placed.
fn follow_next(edit both: Both, edit rng: Rng, take rows: List<Text>) -> (Text, Int) {
  var cursor = across(0, 0), placed = 0
  loop {
    limit = limit_of(1 + rng.below(30))
    _ = both.reply(request_at(rows, cursor, limit))
    reply = json.parse(both.reply(request_at(rows, cursor, limit + look_across)))
    if reply.root().get("dead") is not none { return ("dead", placed) }
    next = reply.root().get("next") else return ("finished", placed)
    suggestions = reply.at("suggestions").items().list()
    if not suggestions.is_empty() {
      word =
        suggestions[if rng.below(4) == 0 { suggestions.size - 1 } else { 0 }].at("letters").text()
      for at in 0..word.size {
        (y, x) = cell_of(cursor, at)
        rows[y].replace_range(x, x + 1, word[at..at + 1])
      }

      placed += 1
    }

    cursor = start_of(next.at("slot"))
  }
}

test "grids that are filled by looking across them get the same replies" {
  set_time_limit(120s)
  var endings = Map<Text, Int>(), total = 0, rng = random.new(5)
  cells: List<Str> = [".", ".", ".", "#"]
  for word_count in [500, 3000, 40_000] {
    words = random_words(edit rng, word_count, [2, 3, 4, 5, 6, 6, 7, 7, 7, 7])
    lists = Lists.new(words.join("\n"), words[..word_count / 10].join("\n"))
    var both = Both.new(lists)
    for _ in 0..8 {
      var rows = List.filled_by(7, _ => random_text(edit rng, cells, 7))
      rows[0].replace_range(0, 2, "..")
      (ending, placed) = follow_next(edit both, edit rng, rows)
      endings.increment(ending)
      total += placed
    }
  }

  expect endings["dead"] >= 3 and endings["finished"] >= 3 and total >= 200
}

test "editors with different themes, who ask about the same slots, get the same replies" {
  set_time_limit(120s)
  var rng = random.new(6), themed = 0
  cells = ". . . . . . . . . . # # A S".words().list()
  for word_count in [300, 20_000] {
    words = random_words(edit rng, word_count, [2, 3, 4, 5, 5, 5])
    lists = Lists.new(words.join("\n"), words[..word_count / 10].join("\n"))
    themes = [0, 1, 20, 20].map(size => List.filled_by(size, _ => words[rng.below(word_count)]))
    var both = Both.new(lists)
    for _ in 0..30 {
      rows = List.filled_by(5, _ => random_text(edit rng, cells, 5))
      (cursor, limit) = (across(rng.below(5), rng.below(5)), limit_of(rng.below(25)))
      for _ in 0..10 {
        look = if rng.below(4) == 0 { look_across } else { "" }
        datagram = request_at(rows, cursor, limit + look + theme_of(themes[rng.below(4)]))
        themed += both.reply(datagram).count(`"theme":true`)
      }
    }
  }

  expect themed >= 200
}

test "a theme that repeats a list's odd lines names every word that they hold" {
  set_time_limit(120s)
  var rng = random.new(7), themed = 0
  for _ in 0..300 {
    lines = List.filled_by(20, _ => random_text(edit rng, odd.split('|').list(), 3))
    lists = Lists.new(lines.join("\n"), "")

    // Byte-order marks belong to the file, and not to its words.
    theme = lines.map(line => line.replace("\u{feff}", ""))
    var both = Both.new(lists)
    for length in 2..5 {
      reply = both.reply(request([".".repeat(length)], limit_of(100) + theme_of(theme)))
      _ = both.reply(request([".".repeat(length)], limit_of(100) + theme_of(lines)))
      expect reply.count(`"theme":true`) == reply.count(`"letters"`)
      themed += reply.count(`"theme":true`)
    }
  }

  expect themed >= 200
}

test "long words that differ only near the end get the same replies" {
  var rng = random.new(2)
  length = each(9, 13, 17, 40)
  words = random_words(edit rng, 600, [4]).map(ending => "a".repeat(length - 4) + ending)
  lists = Lists.new(words.join("\n"), words[..60].join("\n"))
  var both = Both.new(lists)
  for placed in words[..10] {
    rows = [".".repeat(length), "#".repeat(length), placed]
    expect both.reply(request(rows, limit_of(100))).contains(`"ok"`)
  }

  expect both.reply(request(List.filled(length, ".".repeat(length)), limit_of(9), down(0, 0))) != ""
}

// Here and in `damage`, the pieces have a bar between them.
const odd = "a|a|o|O|á|à|â|ã|Á|Ã|Õ|ü|Ç|ñ|ª|×|ß|ﬁ|ａ|a\u{303}|\u{301}|\u{34f}|\u{fe0f}|-|-|\u{2010}|"
  + "'|’|.| |\u{a0}|\t|\r|\u{85}|\u{2028}|\u{feff}|#|1|\"|\0|@|[|`|\{"

test "lists with odd lines and spellings get the same replies" {
  set_time_limit(120s)
  var rng = random.new(3)
  for _ in 0..60 {
    lines = List.filled_by(150, _ => {
      size = rng.below(5)
      random_text(edit rng, odd.split('|').list(), size) + pick(edit rng, ["\n", "\n", "\r\n", ""])
    })

    lists = Lists.new(lines.join(""), lines[100..].join(""))
    var both = Both.new(lists)
    for length in 2..6 { _ = both.reply(request([".".repeat(length)], limit_of(100))) }
  }
}

const samples: List<Str> = [
  `{"id":10,"grid":["M.Ç.","#.#."],"row":0,"column":2,"direction":"across","limit":5}`,
  `{"direction": "down", "column": 3, "row": 1, "grid": ["m.\u00e7.", "#.#."], "id": -7}`,
  `{"id":2,"grid":["M.Ç.","#.#."],"row":0,"column":2,"direction":"across","look":"grid"}`,
  `{"id":3,"grid":["M.Ç.","#.#."],"row":0,"column":2,"direction":"across","theme":["moça","a"]}`,
]

const damage = "| |\n|\t|\u{c}|ã|×|\u{303}|"
  + `0|1|-|+|.|.0|e1|#|,|:|"|\|[|]|{|}|A|\u0041|\u0303|\n|null|"",|"....",|9223372036854775807|`
  + `"id":3,|"limit":2,|"grid":[],|"status":1,`

test "damaged requests get the same replies" {
  set_time_limit(120s)
  lists = Lists.new("maçã\nmoça\nar\nas\nos", "as")
  var both = Both.new(lists)
  for sample in samples {
    for at in 0..=sample.size {
      for lost in 0..3 {
        rest = sample.bytes[min(at + lost, sample.size)..]
        for noise in damage.split('|') { _ = both.reply(concat([sample.bytes[..at], noise, rest])) }
      }
    }
  }
}

test "every character up to U+0400 is read the same way in a grid" {
  lists = Lists.new("ar\nas\nos", "")
  var both = Both.new(lists)
  for code in 0..0x400 {
    char = try Char.of(u32(code))
    for row in ["{char}.", "{char}", "A{char}", "ã{char}."] {
      _ = both.reply(request([row], limit_of(1)))
    }
  }
}

test "a reply is cut at the same place, whatever the size of its id or its words" {
  set_time_limit(120s)
  length = each(2, 3, 9, 40)
  var rng = random.new(length)
  words = random_words(edit rng, 60, [length])
  lists = Lists.new(words.join("\n"), "")
  var both = Both.new(lists)
  for digits in 0..19 {
    id = -(10.pow(digits))
    for more in ["", "{look_across}", theme_of(words[..digits + 1])] {
      _ = both.reply(request([".".repeat(length)], limit_of(100) + more, id: id))
    }
  }
}

test "the shortest suggestions that there can be are all sent" {
  // U+2167 is one character for VIII, so these spellings have fewer bytes than letters.
  ending = each("b", "\u{2167}".repeat(9))
  words = List.filled_by(26, n => "{Char(u8('a' + n))}{ending}")
  lists = Lists.new(words.join("\n"), "")
  var both = Both.new(lists)
  for length in [2, 37] {
    _ = both.reply(request(List.filled(length, "."), limit_of(100), down(0, 0)))
  }
}

test "a slot's answer changes when a word is placed elsewhere, and changes back when it's erased" {
  lists = Lists.new("mar\nsol\nmá\nsó\nse", "")
  var both = Both.new(lists)
  replies = ["....", "#MAR", "SO#.", "....", "SO#."].map(last => {
    both.reply(request(["...#", ".###", "####", "{last}"], limit_of(5)))
  })

  expect Set.of(replies).size == 3
}

test "a shelf of several batches gets the same replies" {
  set_time_limit(120s)
  var rng = random.new(4), statuses = Map<Text, Int>()
  words = random_words(edit rng, 60_000, [8]) + random_words(edit rng, 600, [2, 3, 4, 5, 6, 7])
  lists = Lists.new(words.join("\n"), words[..6000].join("\n"))
  expect lists.fast.shelf(8).block_count > 2 * price_list.batch_size
  var both = Both.new(lists)

  cells = ". . . . . . . . . . . . # A S".words().list()

  // The slot is empty, and each of its crossings may have a letter or be cut short.
  for _ in 0..30 {
    var rows = List.filled_by(8, _ => random_text(edit rng, cells, 8))
    rows[0] = "........"
    statuses.increment(json.parse(both.reply(request(rows, limit_of(100)))).at("status").text())
  }

  expect statuses["ok"] >= 15
}
