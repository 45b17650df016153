// Writes requests and reads replies, as an editor does.
import json { Json }
import ./grid { Direction }

pub data Cursor { row: Int = 0, column: Int = 0, direction: Direction = :across }

pub fn across(row: Int, column: Int) -> Cursor { Cursor { row, column, direction: :across } }

pub fn down(row: Int, column: Int) -> Cursor { Cursor { row, column, direction: :down } }

// A request has these fields, and so does a reply's slot.
pub fn Cursor.fields(self) -> Text {
  "\"row\":{@row},\"column\":{@column},\"direction\":\"{@direction.name}\""
}

// `more` is the text of any other fields, each with a comma before it. So they may be bad ones.
pub fn request(rows: [Text], more: Str = "", cursor: Cursor = Cursor {}, id: Int = 1) -> Text {
  "\{\"id\":{id},\"grid\":{json.encode(rows.list())},{cursor.fields()}{more}}"
}

pub const look_across = `,"look":"grid"`

pub fn limit_of(count: Int) -> Text { `,"limit":` + "{count}" }

pub fn theme_of(spellings: [Text]) -> Text { `,"theme":` + json.encode(spellings.list()) }

pub type Status = ok | dead_end | no_word_fits | already_in_grid | blocked | bad_request

pub data Reply is Json {
  id: Int,
  status: Status,
  slot: SlotView,
  count: Size = 0,
  surviving: Size? = none,
  dead: SlotView? = none,
  next: NextView? = none,
  suggestions: List<SuggestionView> = [],
  blocked_by: List<BlockerView>? = none,
}

pub data Refusal is Json { id: Int, status: Status, error: Text }

pub data SlotView { row: Int, column: Int, direction: Direction, pattern: Text }

pub data SuggestionView is Json {
  letters: Text,
  spellings: List<Text>,
  score: F64,
  recent: Bool,
  theme: Bool?,
  repeats: Bool?,
}

pub data NextView { slot: SlotView, surviving: Size }
pub data BlockerView { at: Size, slot: SlotView, accepts: Text }

// Gives a reply's status, count, words and scores. After a score come the names of the fields that
// follow `recent`, in their order, as in "ok 2: MAR 0 theme repeats, SOL 1".
pub fn summary(reply: Str) -> Text {
  message = json.parse(reply)
  suggestions = message.at("suggestions").items().map(each => {
    marks = each.entries().list()[4..].map(field => {
      expect field.value.json() == "true"
      " {field.name}"
    })

    " {each.at("letters").text()} {each.at("score").float()}{marks.join("")}"
  })

  "{message.at("status").text()} {message.at("count").int()}:{suggestions.join(",")}"
}
