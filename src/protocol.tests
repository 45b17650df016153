import ./asking { Reply, Status, limit_of, look_across, request }
import ./helpers { lexicon_of, respond_afresh }
import ./letters

// These are the 676 words of two letters.
fn every_pair() -> Lexicon {
  lexicon_of(List.filled_by(26 * 26, n => letters.text([u8(n / 26), u8(n % 26)])).join(" "))
}

// Asks about a slot of two empty cells.
fn ask(listed: Lexicon, more: Str = "") -> Text {
  respond_afresh(listed, request([".."], more)) else panic("a request gets a reply")
}

test "the count is exact when the limit shortens the list" {
  limit = each(0, 1, 10)
  reply = json.decode<Reply>(ask(every_pair(), limit_of(limit)))
  expect reply.count == 676 and reply.suggestions.size == limit
}

test "the count is exact when the datagram's size shortens the list" {
  text = ask(every_pair(), limit_of(100))
  expect 1300 < text.size <= 1400
  reply = json.decode<Reply>(text)
  expect reply.count == 676
  expect reply.suggestions[..10] == json.decode<Reply>(ask(every_pair())).suggestions
}

test "a look's fields count toward the datagram's size, and are never cut" {
  more = limit_of(100) + look_across
  text = ask(every_pair(), more)
  reply = json.decode<Reply>(text)
  expect 1300 < text.size <= 1400 and reply.surviving == 676 and reply.next?.surviving == 676

  long = json.decode<Reply>(ask(lexicon_of("a{"-".repeat(1400)}r as"), more))
  expect long.suggestions.size == 1 and long.surviving == 2 and long.next?.surviving == 2
}

test "the best suggestion is sent even if it's too long for one frame" {
  listed = lexicon_of("a{"-".repeat(1400)}r as")
  expect json.decode<Reply>(ask(listed)).suggestions.map(view => view.letters) == ["AR"]
}

test "a limit that's out of range is refused, and so is an unknown field" {
  field = each(`"limit":-1`, `"limit":101`, `"limt":5`)
  expect json.decode<Refusal>(ask(lexicon_of("ar"), ",{field}")).status == "bad_request"
}

fn request_with_id(id: Str) -> Text { request([".."]).replace(`"id":1`, `"id":` + id) }

// Returns the error for a good request with these fields added.
fn error_for(more: Str) -> Text { json.decode<Refusal>(ask(lexicon_of("ar"), ",{more}")).error }

test "a refusal names the first unknown field, and keeps the hint for a near miss" {
  expect error_for(`"tema":1,"cor":2`) == `"tema": isn't allowed here`
  expect error_for(`"limt":1`) == `"limt": isn't allowed here. Did you mean limit?`
  expect error_for(`"a\"b\nc":1`) == "\"a\"b\nc\": isn't allowed here"
  expect error_for(`"":1`) == `"": isn't allowed here`
}

test "an unknown field's name is cut to 40 characters, however many bytes they take" {
  letter = each("x", "ç", "𝒙")
  expect error_for("\"{letter.repeat(each(40, 41, 3000))}\":1")
    == "\"{letter.repeat(40)}\": isn't allowed here"
}

test "whatever an unknown field is called, and wherever it comes, the refusal names it" (
  name: Text,
  copies: u8,
  later: Text,
) {
  known = json.encode(Request { id: 1, grid: [".."], row: 0, column: 0, direction: :across })
  (message, first) = (json.parse(known), name.repeat(copies % 20))
  if first == later
      or [first, later].any(each => each == "status" or message.root().get(each) is not none) {
    return
  }

  var members =
    message.root().entries().map(each => "{json.encode("{each.name}")}:{each.value.json()}")
  members.insert(each(0..=members.size), "{json.encode(first)}:null")
  members.push("{json.encode(later)}:[]")
  reply = try respond_afresh(lexicon_of("ar"), "\{{members.join(each(",", ",\n"))}}")
  expect json.decode<Refusal>(reply).error
    .starts_with("\"{first.first_chars(40)}\": isn't allowed here")
}

test "a request that's refused for an earlier fault is told of that" {
  expect error_for(`"limit":101,"tema":1`) == `"limit": must be 0 to 100`
}

test "an id comes back as it was sent, at each end of its range" {
  id = each("-9223372036854775808", "9223372036854775807")
  reply = respond_afresh(lexicon_of("ar"), request_with_id(id)) else panic("a request gets a reply")
  expect reply.starts_with(`{"id":` + id + `,"status":"ok",`)
}

test "there's no reply to any other id, or to a request that repeats a field" {
  id = each("-9223372036854775809", "9223372036854775808", "1.0", "1e2", `1,"id":1`, `1,"row":0`)
  expect respond_afresh(lexicon_of("ar"), request_with_id(id)) is none
}

test "a damaged request gets a reply that can be read, or none" (
  at: u8,
  length: u8,
  noise: List<u8>,
) {
  good = `{"id":1,"grid":["M.Ç.","#.#."],"row":0,"column":2,"direction":"across","limit":5}`.bytes
  start = at % good.size
  damaged = concat([good[..start], noise, good[min(start + length % 4, good.size)..]])
  if respond_afresh(lexicon_of("maçã ar"), damaged) is some(text) {
    expect Status.from_name(json.parse(text).at("status").text()) is not none
  }
}
