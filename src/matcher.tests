import random
import ./helpers { lexicon_of }
import ./letters

test "what's remembered, refined or evicted is always what a new search finds" {
  var rng = random.new(1), pattern = List<Letter?>.filled(7, none)
  words = List.filled_by(6000, _ => letters.text(List.filled_by(7, _ => Letter(rng.below(6)))))
  listed = lexicon_of(words.join(" "))
  shelf = listed.shelf(7)
  var matcher = Matcher.new(listed)
  for _ in 0..3000 {
    pattern[rng.below(7)] = if rng.below(2) == 0 { none } else { Letter(rng.below(6)) }
    at = rng.below(7)
    fresh = word_set.matching(shelf, pattern)
    expect matcher.tally(shelf, pattern, at) == fresh.tally(shelf.column(at))
    expect matcher.matching(shelf, pattern).parts == fresh.parts
  }

  expect matcher.known.free_weight < max_bytes / 100
}
