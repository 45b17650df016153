import big { Nat }
import random
import ./helpers { ids_in, lexicon_of, top_left }
import ./letters
import ./matcher { Matcher }
import ./search

test "every word is within the budget for its own product" {
  var rng = random.new(1)
  words = List.filled_by(2000, n => {
    letters.text(List.filled_by(2 + n % 4, _ => Letter(rng.below(26) * rng.below(26) / 26)))
  })

  listed = lexicon_of(words.join(" "))
  shelf = listed.shelf(4)
  var matcher = Matcher.new(listed)
  rows = each("..../.###", "..../.#.#/.###", "..../..../A..#/#.##/#.##")
  :valid(valid, rooms) =
    search.find(listed, top_left(rows), edit matcher) else panic("none is valid")
  prices = PriceList.new(shelf, rooms, valid.parts.size)
  var priced = List<Priced>()
  for part in valid.parts {
    for id in ids_in(part) {
      var product = Nat.from_u64(1)
      for room in rooms {
        product = product.mul(Nat.from_u64(room.choices[shelf.letter(id, room.crossing.at)]))
      }

      alone = Part { block: part.block, lanes: u64(1) << (id & 63) }
      prices.price(shelf, [alone], prices.budget_for(product), edit priced)
      expect priced.size == 1
    }
  }
}
