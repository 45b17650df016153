import ./helpers { lexicon_of, top_left }

fn suggested(words: Str, rows: Str) -> Text {
  answer = suggest(lexicon_of(words), top_left(rows), 100)
  expect answer.count == answer.best.size
  answer.best.map(suggestion => letters.text(suggestion.word)).join(" ")
}

test "a word that's in the grid isn't suggested, in any spelling or direction" {
  expect suggested("avó avô ave", "AV./###/ÁVO") == "AVE"
  expect suggested("avó avô ave", "AV.#A/####V/####E") == "AVO"
}

test "part of a longer entry, or an unfinished one, isn't a word in the grid" {
  expect suggested("mar", "...##/#####/AMARA") == "MAR"
  expect suggested("mar", "...#/####/MAR.") == "MAR"
}

test "a finished slot's own word is already in the grid" { expect suggested("mar", "MAR") == "" }

test "a suggestion leaves a listed word in every crossing" {
  expect suggested("mar mal sol sal ré má", ".../.#.") == "MAR"
  expect suggested("mar mal sol sal ré má só lá", ".../.#.") == "MAR MAL SOL SAL"
}

test "a crossing that the suggestion would finish has to become a listed word" {
  expect suggested("mar mal ré", ".../##É") == "MAR"
}

test "crossings ignore accents" { expect suggested("maçã céu até", "..../##../##..") == "MACA" }

test "a crossing that's already finished needn't be listed" {
  expect suggested("mar", "M../X##") == "MAR"
}

test "an unfinished crossing counts even if the cell that it shares is filled" {
  expect suggested("mar", "M../.##") == ""
  expect suggested("mar má", "M../.##") == "MAR"
}
