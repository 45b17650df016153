import ./helpers { capitals_of, in_list_order, lexicon_of, top_left }

fn text_of(set: LetterSet) -> Text {
  letters.text(List.filled_by(26, letter => Letter(letter)).filter(letter => set.has(letter)))
}

// Returns the valid words, or else the reason that there's none. A blocking crossing is given as
// its place in the slot and the letters that it accepts.
fn found(words: Str, rows: Str) -> Text {
  listed = lexicon_of(words)
  selection = top_left(rows)
  shelf = listed.shelf(selection.slot.pattern.size)
  var matcher = Matcher.new(listed)
  match find(listed, selection, edit matcher) {
    :valid(valid, _) => in_list_order(shelf, valid).map(id => capitals_of(shelf, id)).join(" ")
    :no_word_fits => "no word fits"
    :already_in_grid => "already in grid"
    :blocked(by) => by.map(each => "{each.crossing.at}:{text_of(each.accepts)}").join(" ")
  }
}

test "a word that's in the grid isn't suggested, in any spelling or direction" {
  expect found("avó avô ave", "AV./###/ÁVO") == "AVE"
  expect found("avó avô ave", "AV.#A/####V/####E") == "AVO"
}

test "part of a longer entry, or an unfinished one, isn't a word in the grid" {
  expect found("mar", "...##/#####/AMARA") == "MAR"
  expect found("mar", "...#/####/MAR.") == "MAR"
}

test "a finished slot's own word is already in the grid" {
  expect found("mar", "MAR") == "already in grid"
}

test "a suggestion leaves a listed word in every crossing" {
  expect found("mar mal sol sal ré má", ".../.#.") == "MAR"
  expect found("mar mal sol sal ré má só lá", ".../.#.") == "MAR MAL SOL SAL"
}

test "a crossing that the suggestion would finish has to become a listed word" {
  expect found("mar mal ré", ".../##É") == "MAR"
}

test "crossings ignore accents" { expect found("maçã céu até", "..../##../##..") == "MACA" }

test "a crossing that's already finished needn't be listed" {
  expect found("mar", "M../X##") == "MAR"
}

test "an unfinished crossing counts even if the cell that it shares is filled" {
  expect found("mar", "M../.##") == "0:"
  expect found("mar má", "M../.##") == "MAR"
}

test "no crossing is blamed if no word fits the slot itself" {
  expect found("mar", "Z../.#.") == "no word fits"
  expect found("mar", "..../.##.") == "no word fits"
  expect found("mar", "M../.#./###/MAR") == "already in grid"
}

test "the crossing that blocks everything is named, with the letters that it would take" {
  expect found("mar sol má pé pó", ".../.#.") == "2:MP"
}

test "one crossing that blocks everything is preferred to several that do so together" {
  expect found("mar sol mó oi zé", ".../ÓIÉ") == "2:Z"
  expect found("mar sol zé ai ló", ".../ÉIÓ") == "0:Z"
}

test "crossings that only block together are all named, and no others" {
  expect found("mar sol má lê ai oi", ".../ÁIÊ") == "0:M 2:L"
}
