// The lemmas that word_set.stet's proofs use. None of this is run.
part of word_set

// Whether there's a full part for each block before `end` whose bit is set, and no other.
spec fn lists_blocks(parts: [Part], blocks: [u64], end: Int) -> Bool {
  are_in_order(parts)
    and (every part in parts {
      part.lanes == u64.max_value() and part.block < end and is_set(blocks, part.block)
    })
    and every block in 0..end {
      if is_set(blocks, block) {
        any part in parts { part.block == block }
      }
    }
}

// Whether each wanted letter has been seen in some word, or else is missing from the first parts.
spec fn WordSet.is_search(
  self,
  column: [Block],
  wanted: LetterSet,
  missing: LetterSet,
  count: Int,
) -> Bool {
  (every letter in 0..32 {
    if wanted.has(letter) and not missing.has(letter) { @has_letter(column, letter) }
  })
    and every k in 0..min(count, @parts.size) {
      every id: Int {
        if @parts[k].has(id) { not missing.has(letter_in(column, id)) }
      }
    }
}

proof fn WordSet.count_parts(self, count: Int) {
  require 0 <= count <= @parts.size
  claim @parts[..count].sum(part => part.lanes.count_ones())
    == count_below(if count == 0 { 0 } else { 64 * @parts[count - 1].block + 64 }, id => @has(id))

  if count > 0 {
    part = @parts[count - 1]
    @count_parts(count - 1)
    skip_ids(
      if count == 1 { 0 } else { 64 * @parts[count - 2].block + 64 },
      64 * part.block,
      id => @has(id),
    )
    count_block(part.block, part.lanes, id => @has(id))
  }
}
