// A request is one JSON object in one datagram, and so is its reply. README.md describes both.
import json { Json }
import ./grid { Direction, GridError, Position, Slot }
import ./letters
import ./lexicon { Lexicon }
import ./matcher { Matcher }
import ./rank { Suggestion }
import ./search { Room }
import ./shelf { Shelf }

// A reply of this size travels in one Ethernet frame, so it can't be lost a piece at a time.
const max_reply_size = 1400

type Limit = Int where 0 <= it <= 100

data Request is Json {
  id: Int,
  grid: List<Text>,
  row: Int,
  column: Int,
  direction: Direction,
  limit: Limit = 10,
}

type Status = ok | no_word_fits | already_in_grid | blocked | bad_request

data Refusal is Json { id: Int, status: Status, error: Text }

data Reply is Json {
  id: Int,
  status: Status,
  slot: SlotView,
  count: Size = 0,
  suggestions: List<SuggestionView> = [],
  blocked_by: List<BlockerView>? = none,
}

data SlotView { row: Int, column: Int, direction: Direction, pattern: Text }
data SuggestionView is Json { letters: Text, spellings: List<Text>, score: F64, recent: Bool }
data BlockerView { at: Size, slot: SlotView, accepts: Text }

data NoSlot {}

// Returns none for a datagram that should get no reply. Every reply has a status, so two servers
// can't be tricked into refusing each other's replies forever.
pub fn respond(listed: Lexicon, datagram: [u8], edit matcher: Matcher) -> Text? {
  // Most datagrams are good requests, and those can be read without building a tree.
  if quick_reply(listed, datagram, edit matcher) is some(reply) { return reply }

  message = json.parse(datagram) catch _ { return none }
  if message.root().get("status") is not none { return none }
  id = try message.at("id").as_int()

  encode_to_fit(reply_to(listed, message.root().decode_strict<Request>(), edit matcher)) catch e {
    error: Text = match e {
      json.Error(problem) => "{problem}"
      GridError(problem) => problem.message
      NoSlot(_) => "no slot of two or more cells runs through that cell in that direction"
    }

    json.encode(Refusal { id, status: :bad_request, error })
  }
}

fn quick_reply(listed: Lexicon, datagram: [u8], edit matcher: Matcher) -> Text? {
  encode_to_fit(reply_to(listed, json.decode_strict<Request>(datagram), edit matcher)) catch _ {
    none
  }
}

fn reply_to(listed: Lexicon, request: Request, edit matcher: Matcher) -> Reply {
  cursor = Position { row: request.row, column: request.column }
  selection = grid.parse(request.grid).select(cursor, request.direction) else fail NoSlot {}
  empty = Reply { id: request.id, status: :ok, slot: slot_view(selection.slot) }
  match search.find(listed, selection, edit matcher) {
    :valid(words, rooms) => {
      shelf = listed.shelf(selection.slot.pattern.size)
      best = rank.best(shelf, words, rooms, request.limit)
      Reply {
        ..empty,
        count: words.count(),
        suggestions: best.map(each => suggestion_view(shelf, each)),
      }
    }
    :no_word_fits => Reply { ..empty, status: :no_word_fits }
    :already_in_grid => Reply { ..empty, status: :already_in_grid }
    :blocked(blockers) => Reply {
      ..empty,
      status: :blocked,
      blocked_by: blockers.map(each => blocker_view(each)),
    }
  }
}

// Drops the worst suggestions until the reply fits, but never the best one.
fn encode_to_fit(take reply: Reply) -> Text {
  loop {
    text = json.encode(reply)
    if text.size <= max_reply_size or reply.suggestions.size <= 1 { return text }
    _ = reply.suggestions.pop()
  }
}

fn suggestion_view(shelf: Shelf, suggestion: Suggestion) -> SuggestionView {
  SuggestionView {
    letters: letters.text(shelf.word(suggestion.id)),
    spellings: shelf.spellings(suggestion.id),
    score: (suggestion.score * 100.0).round() / 100.0,
    recent: shelf.is_recent(suggestion.id),
  }
}

fn blocker_view(blocker: Room) -> BlockerView {
  BlockerView {
    at: blocker.crossing.at,
    slot: slot_view(blocker.crossing.slot),
    accepts: letters.text(blocker.accepts.list()),
  }
}

fn slot_view(slot: Slot) -> SlotView {
  SlotView {
    row: slot.start.row,
    column: slot.start.column,
    direction: slot.direction,
    pattern: letters.pattern_text(slot.pattern),
  }
}
