import ./helpers { capitals_of, lexicon_of, top_left }
import ./lexicon { Lexicon }
import ./matcher { Matcher }
import ./search
import ./letters
import ./word_set

fn ranked(listed: Lexicon, rows: Str, limit: Size = 100, theme: List<Text> = []) -> List<Text> {
  selection = top_left(rows)
  var matcher = Matcher.new(listed)
  :valid(words, rooms) = search.find(listed, selection, edit matcher) else return []
  shelf = listed.shelf(selection.slot.pattern.size)
  theme_words = theme.filter_map(word => letters.of_spelling(word))
  best(shelf, words, rooms, theme_words, limit).map(suggestion => {
    star = if suggestion.is_theme { "*" } else { "" }
    "{capitals_of(shelf, suggestion.id)}{star} {suggestion.score.to_fixed(2)}"
  })
}

test "the score is the geometric mean of what each crossing has left" {
  listed = lexicon_of("mar sol sal má ré só se si lá lê")
  expect ranked(listed, ".../.#.") == ["SOL 2.45", "SAL 2.45", "MAR 1.00"]
}

test "two roomy crossings beat a tight one and a wide one" {
  listed = lexicon_of("mar sol ma me mi mo mu my ré sa se si la le li")
  expect ranked(listed, ".../.#.") == ["SOL 3.00", "MAR 2.45"]
}

test "a short list has the best words, and not the first ones" {
  expect ranked(lexicon_of("mar lua sol má lá só se"), ".../.##", limit: 1) == ["SOL 2.00"]
}

test "with no unfinished crossing, the words keep the list's order" {
  expect ranked(lexicon_of("sol mar lua"), "...") == ["SOL 1.00", "MAR 1.00", "LUA 1.00"]
}

test "a word that would force a crossing to repeat an entry comes last" {
  expect ranked(lexicon_of("mar sol má só"), "...#M/.###A") == ["SOL 1.00", "MAR 0.00"]
}

test "a word doesn't count itself as a choice for its crossing" {
  listed = lexicon_of("lua sol sal")
  expect ranked(listed, ".../.##/.##") == ["SOL 1.00", "SAL 1.00", "LUA 0.00"]
}

test "a recent word's score is halved, however the booklet spelled it" {
  listed = lexicon_of("mar sol má ré só se lá", recent: "SÓL lua")
  expect ranked(listed, ".../.#.") == ["MAR 1.00", "SOL 0.71"]
}

test "a recent word is marked down even if the slot has no crossings" {
  expect ranked(lexicon_of("sol mar", recent: "sol"), "...") == ["MAR 1.00", "SOL 0.50"]
}

test "a recent word loses a tie, but still wins if it leaves over twice the freedom" {
  expect ranked(lexicon_of("sol mar má só se", recent: "sol"), ".../.##")
    == ["MAR 1.00", "SOL 1.00"]
  expect ranked(lexicon_of("sol mar má só se si", recent: "sol"), ".../.##")
    == ["SOL 1.50", "MAR 1.00"]
}

test "theme words go first, in their usual order, and count toward the limit" {
  listed = lexicon_of("mar sol sal lua má ré só se si lá lê", recent: "sal")
  all: List<Text> = ["SAL* 1.22", "MAR* 1.00", "SOL 2.45"]
  limit = each(0..6)
  expect ranked(listed, ".../.#.", limit, theme: ["mar", "lua", "sal", "mar", "só"])
    == all.first_items(limit)
}

test "theme words are found in every block of a shelf" {
  pairs = List.filled_by(26 * 26, n => letters.text([u8(n / 26), u8(n % 26)]))
  expect ranked(lexicon_of(pairs.join(" ")), "..", 7, theme: ["zz", "ab", "mo", "ma", "cm"])
    == ["AB* 1.00", "CM* 1.00", "MA* 1.00", "MO* 1.00", "ZZ* 1.00", "AA 1.00", "AC 1.00"]
}

test "a word that leaves a crossing no choice has no freedom, though the rest overflow a float" {
  listed = lexicon_of("ar as")
  crossing = top_left("../.#").crossings[0]
  wide = Room { crossing, accepts: letters.LetterSet.of_tally([1; 32]), choices: [1 << 31; 32] }
  rooms = List.filled(39, wide) + [Room { ..wide, choices: [1; 32] }]
  shelf = listed.shelf(2)
  expect Contest { shelf, rooms: rooms[..39], limit: 1, root: 39 }.merit(0).bit_length() > 1024
  expect Contest { shelf, rooms, limit: 1, root: 40 }.merit(0).is_zero()
}

test "a tie goes by the list's order, however many crossings there are" {
  (one, other) = ("A".repeat(20) + "E".repeat(20), "E".repeat(20) + "A".repeat(20))
  (first, second) = each((one, other), (other, one))
  listed = lexicon_of("{first} {second} ai ao ar ei em es eu ex")
  expect ranked(listed, "{".".repeat(40)}/{".".repeat(40)}") == ["{first} 3.87", "{second} 3.87"]
}

test "a word has a score even if its product is too large for a float" {
  shelf = lexicon_of("ar").shelf(2)
  crossing = top_left("../.#").crossings[0]
  wide = Room { crossing, accepts: letters.LetterSet.of_tally([1; 32]), choices: [1 << 31; 32] }
  suggestions = best(shelf, word_set.matching(shelf, [none, none]), List.filled(40, wide), [], 1)
  expect suggestions.map(each => each.score.to_fixed(2)) == ["2147483647.00"]
}
