import ./asking { limit_of, theme_of }
import ./helpers { ask_for_two_cells, lexicon_of, respond_afresh }

test "a limit that's out of range is refused, and so is an unknown field" {
  field = each(`"limit":-1`, `"limit":101`, `"limt":5`)
  expect json.decode<Refusal>(ask_for_two_cells(lexicon_of("ar"), ",{field}")).status
    == "bad_request"
}

// Returns the error for a good request with these fields added.
fn error_for(more: Str) -> Text {
  json.decode<Refusal>(ask_for_two_cells(lexicon_of("ar"), ",{more}")).error
}

test "a refusal names the first unknown field, and keeps the hint for a near miss" {
  expect error_for(`"tema":1,"cor":2`) == `"tema": isn't allowed here`
  expect error_for(`"limt":1`) == `"limt": isn't allowed here. Did you mean limit?`
  expect error_for(`"a\"b\nc":1`) == "\"a\"b\nc\": isn't allowed here"
  expect error_for(`"":1`) == `"": isn't allowed here`
}

test "an unknown field's name is cut to 40 characters, however many bytes they take" {
  letter = each("x", "ç", "𝒙")
  expect error_for("\"{letter.repeat(each(40, 41, 3000))}\":1")
    == "\"{letter.repeat(40)}\": isn't allowed here"
}

test "whatever an unknown field is called, and wherever it comes, the refusal names it" (
  name: Text,
  copies: u8,
  later: Text,
) {
  known = asking.request([".."], limit_of(10) + `,"look":"crossings"` + theme_of([]))
  (message, first) = (json.parse(known), name.repeat(copies % 20))
  if first == later
      or [first, later].any(each => each == "status" or message.root().get(each) is not none) {
    return
  }

  var members =
    message.root().entries().map(each => "{json.encode("{each.name}")}:{each.value.json()}")
  members.insert(each(0..=members.size), "{json.encode(first)}:null")
  members.push("{json.encode(later)}:[]")
  reply = try respond_afresh(lexicon_of("ar"), "\{{members.join(each(",", ",\n"))}}")
  expect json.decode<Refusal>(reply).error
    .starts_with("\"{first.first_chars(40)}\": isn't allowed here")
}

test "a request that's refused for an earlier fault is told of that" {
  expect error_for(`"limit":101,"tema":1`) == `"limit": must be 0 to 100`
}
