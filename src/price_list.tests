import random
import ./helpers { lexicon_of, top_left }
import ./letters
import ./matcher { Matcher }
import ./search

test "a count's levels are on each side of its logarithm, and close to it" (count: u32) {
  choices = max(count, 1)
  exact = F64(choices).log2() * F64(steps_per_bit)
  expect exact <= F64(level_above(choices)) <= exact + 1.1
  expect exact - 1.1 <= F64(level_below(F64(choices))) < exact
}

test "a recent word's product may be under 1" {
  expect level_below(0.5.powi(40)) == -40 * steps_per_bit - 1
}

test "every word is within the budget for its own product" {
  var rng = random.new(1)
  words = List.filled_by(2000, n => {
    letters.text(List.filled_by(2 + n % 4, _ => Letter(rng.below(26) * rng.below(26) / 26)))
  })

  listed = lexicon_of(words.join(" "))
  shelf = listed.shelf(4)
  var matcher = Matcher.new(listed)
  rows = each("..../.###", "..../.#.#/.###", "..../..../A..#/#.##/#.##")
  :valid(valid, rooms) =
    search.find(listed, top_left(rows), edit matcher) else panic("none is valid")
  prices = PriceList.new(shelf, rooms, valid.parts.size)
  var priced = List<Priced>()
  for part in valid.parts {
    part.each_id(id => {
      var product = 1.0
      for room in rooms {
        product *= F64(room.choices[shelf.letter(id, room.crossing.at)])
      }

      alone = Part { block: part.block, lanes: u64(1) << (id & 63) }
      prices.price(shelf, [alone], prices.budget_for(product), edit priced)
      expect priced.size == 1
    })
  }
}
