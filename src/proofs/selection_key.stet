// The lemmas that selection_key.stet's proofs use. None of this is run.
part of selection_key

proof fn same_pattern(pattern: [Letter?], rest: [u8], other: [Letter?], other_rest: [u8]) {
  require cells_of(pattern) + [block] + rest == cells_of(other) + [block] + other_rest
  claim pattern == other and rest == other_rest
}

proof fn same_crossings(
  slot: Slot,
  crossings: [Crossing],
  rest: [u8],
  others: [Crossing],
  other_rest: [u8],
) {
  require crossings.size == others.size, every each in crossings { each.meets(slot) }
  require every each in others { each.meets(slot) }
  require crossing_bytes(crossings) + rest == crossing_bytes(others) + other_rest
  decreases crossings.size
  claim crossings == others and rest == other_rest

  if crossings.size > 0 {
    tail = crossing_bytes(crossings[1..]) + rest
    other_tail = crossing_bytes(others[1..]) + other_rest
    whole = crossing_bytes(crossings) + rest
    prove crossings == [crossings[0]] + crossings[1..] and others == [others[0]] + others[1..]
    prove whole
      == [u8.wrap(crossings[0].at), u8(crossings[0].own_at)]
        + cells_of(crossings[0].slot.pattern)
        + [block]
        + tail
    same_pattern(crossings[0].slot.pattern, tail, others[0].slot.pattern, other_tail)
    same_crossings(slot, crossings[1..], rest, others[1..], other_rest)
  }
}

proof fn same_words(words: [List<Letter>], others: [List<Letter>]) {
  require word_bytes(words) == word_bytes(others)
  decreases words.size
  claim words == others

  if words.size > 0 {
    prove words == [words[0]] + words[1..]
    prove word_bytes(words) == words[0].map(letter => u8(letter)) + [block] + word_bytes(words[1..])
  }

  if others.size > 0 { prove others == [others[0]] + others[1..] }

  if words.size > 0 and others.size > 0 { same_words(words[1..], others[1..]) }
}
