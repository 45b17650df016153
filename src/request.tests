import ./asking { Status, request }
import ./helpers { lexicon_of, respond_afresh }

fn request_with_id(id: Str) -> Text { request([".."]).replace(`"id":1`, `"id":` + id) }

test "an id comes back as it was sent, at each end of its range" {
  id = each("-9223372036854775808", "9223372036854775807")
  reply = respond_afresh(lexicon_of("ar"), request_with_id(id)) else panic("a request gets a reply")
  expect reply.starts_with(`{"id":` + id + `,"status":"ok",`)
}

test "there's no reply to any other id, or to a request that repeats a field" {
  id = each("-9223372036854775809", "9223372036854775808", "1.0", "1e2", `1,"id":1`, `1,"row":0`)
  expect respond_afresh(lexicon_of("ar"), request_with_id(id)) is none
}

test "a damaged request gets a reply that can be read, or none" (
  at: u8,
  length: u8,
  noise: List<u8>,
) {
  good = `{"id":1,"grid":["M.Ç.","#.#."],"row":0,"column":2,"direction":"across","limit":5}`.bytes
  start = at % good.size
  damaged = concat([good[..start], noise, good[min(start + length % 4, good.size)..]])
  if respond_afresh(lexicon_of("maçã ar"), damaged) is some(text) {
    expect Status.from_name(json.parse(text).at("status").text()) is not none
  }
}
