import ./helpers { lexicon_of }

// These are the 676 words of two letters.
fn every_pair() -> Lexicon {
  lexicon_of(List.filled_by(26 * 26, n => letters.text([u8(n / 26), u8(n % 26)])).join(" "))
}

// Asks about the slot that runs across from the top left.
fn ask(listed: Lexicon, rows: List<Text>, limit: Limit = 10) -> Text {
  request = Request { id: 1, grid: rows, row: 0, column: 0, direction: :across, limit }
  respond(listed, json.encode(request)) else panic("a request gets a reply")
}

test "the count is exact when the limit shortens the list" {
  limit = each(0, 1, 10)
  reply = json.decode<Reply>(ask(every_pair(), [".."], limit))
  expect reply.count == 676 and reply.suggestions.size == limit
}

test "the count is exact when the datagram's size shortens the list" {
  text = ask(every_pair(), [".."], 100)
  expect 1300 < text.size <= 1400
  reply = json.decode<Reply>(text)
  expect reply.count == 676
  expect reply.suggestions[..10] == json.decode<Reply>(ask(every_pair(), [".."])).suggestions
}

test "the best suggestion is sent even if it's too long for one frame" {
  listed = lexicon_of("a{"-".repeat(1400)}r as")
  expect json.decode<Reply>(ask(listed, [".."])).suggestions.map(view => view.letters) == ["AR"]
}

test "a limit that's out of range is refused, and so is an unknown field" {
  field = each(`"limit":-1`, `"limit":101`, `"limt":5`)
  request = `{"id":1,"grid":[".."],"row":0,"column":0,"direction":"across",` + field + "}"
  expect json.decode<Refusal>(try respond(lexicon_of("ar"), request)).status == :bad_request
}
