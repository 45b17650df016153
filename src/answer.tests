import json
import ./asking { Reply, limit_of, look_across }
import ./helpers { ask_for_two_cells, lexicon_of }

// These are the 676 words of two letters.
fn every_pair() -> Lexicon {
  lexicon_of(List.filled_by(26 * 26, n => letters.text([u8(n / 26), u8(n % 26)])).join(" "))
}

test "the count is exact when the limit shortens the list" {
  limit = each(0, 1, 10)
  reply = json.decode<Reply>(ask_for_two_cells(every_pair(), limit_of(limit)))
  expect reply.count == 676 and reply.suggestions.size == limit
}

test "the count is exact when the datagram's size shortens the list" {
  text = ask_for_two_cells(every_pair(), limit_of(100))
  expect 1300 < text.size <= 1400
  reply = json.decode<Reply>(text)
  expect reply.count == 676
  expect reply.suggestions[..10] == json.decode<Reply>(ask_for_two_cells(every_pair())).suggestions
}

test "a look's fields count toward the datagram's size, and are never cut" {
  more = limit_of(100) + look_across
  text = ask_for_two_cells(every_pair(), more)
  reply = json.decode<Reply>(text)
  expect 1300 < text.size <= 1400 and reply.surviving == 676 and reply.next?.surviving == 676

  long = json.decode<Reply>(ask_for_two_cells(lexicon_of("a{"-".repeat(1400)}r as"), more))
  expect long.suggestions.size == 1 and long.surviving == 2 and long.next?.surviving == 2
}

test "the best suggestion is sent even if it's too long for one frame" {
  listed = lexicon_of("a{"-".repeat(1400)}r as")
  expect json.decode<Reply>(ask_for_two_cells(listed)).suggestions.map(view => view.letters)
    == ["AR"]
}
