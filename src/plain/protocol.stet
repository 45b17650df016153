// A request is one JSON object in one datagram, and so is its reply. README.md describes both.
import json { Json }
import unicode
import ./grid { Direction, GridError, Position, Selection, Slot }
import ../letters { Letter }
import ./lexicon { Lexicon }
import ./rank { Suggestion }
import ./search { Constraint }
import ./survey { Survey }

// A reply of this size travels in one Ethernet frame, so it can't be lost a piece at a time.
const max_reply_size = 1400

type Limit = Int where 0 <= it <= 100

type Look = crossings | grid

type Theme = List<Text> where it.size <= 20

data Request is Json {
  id: Int,
  grid: List<Text>,
  row: Int,
  column: Int,
  direction: Direction,
  limit: Limit = 10,
  look: Look = :crossings,
  theme: Theme = [],
}

fn Request.theme_words(self) -> List<List<Letter>> {
  @theme.filter_map(spelling => letters.of_spelling(unicode.trim(spelling)))
}

type Status = ok | dead_end | no_word_fits | already_in_grid | blocked | bad_request

data Refusal is Json { id: Int, status: Status, error: Text }

data Reply is Json {
  id: Int,
  status: Status,
  slot: SlotView,
  count: Size = 0,
  surviving: Size? = none,
  dead: SlotView? = none,
  next: NextView? = none,
  suggestions: List<SuggestionView> = [],
  blocked_by: List<BlockerView>? = none,
}

data SlotView { row: Int, column: Int, direction: Direction, pattern: Text }

data SuggestionView is Json {
  letters: Text,
  spellings: List<Text>,
  score: F64,
  recent: Bool,
  theme: Bool?,
  repeats: Bool?,
}

data NextView { slot: SlotView, surviving: Size }
data BlockerView { at: Size, slot: SlotView, accepts: Text }

data NoSlot {}

// Returns none for a datagram that should get no reply. Every reply has a status, so two servers
// can't be tricked into refusing each other's replies forever.
pub fn respond(listed: Lexicon, datagram: [u8]) -> Text? {
  message = json.parse(datagram) catch _ { return none }
  if message.root().get("status") is not none { return none }
  id = try message.at("id").as_int()

  encode_to_fit(reply_to(listed, message.root().decode_strict<Request>())) catch e {
    error: Text = match e {
      json.Error(problem) if "{problem}".contains("isn't allowed here") =>
        "\"{unknown_names(message.root())[0].first_chars(40)}\": {problem.reason}"
      json.Error(problem) => "{problem}"
      GridError(problem) => problem.message
      NoSlot(_) => "no slot of two or more cells runs through that cell in that direction"
    }

    json.encode(Refusal { id, status: :bad_request, error })
  }
}

fn unknown_names(request: json.Node) -> List<Text> {
  known = "id grid row column direction limit look theme".words().list()
  members = request.as_object() else return []
  members.map(member => "{member.name}").filter(name => not known.has(name))
}

fn reply_to(listed: Lexicon, request: Request) -> Reply {
  cursor = Position { row: request.row, column: request.column }
  puzzle = grid.parse(request.grid)
  selection = puzzle.select(cursor, request.direction) else fail NoSlot {}
  reply = by_crossings(listed, selection, request)
  match request.look {
    :crossings => reply
    :grid => with_survey(reply, listed, selection, survey.of(listed, puzzle), request)
  }
}

fn by_crossings(listed: Lexicon, selection: Selection, request: Request) -> Reply {
  empty = Reply { id: request.id, status: :ok, slot: slot_view(selection.slot) }
  match search.find(listed, selection) {
    :valid(ids) => {
      best = rank.best(listed, selection, ids, request.theme_words(), request.limit)
      Reply {
        ..empty,
        count: ids.size,
        suggestions: best.map(each => suggestion_view(each, selection)),
      }
    }
    :no_word_fits => Reply { ..empty, status: :no_word_fits }
    :already_in_grid => Reply { ..empty, status: :already_in_grid }
    :blocked(blockers) => Reply {
      ..empty,
      status: :blocked,
      blocked_by: blockers.map(each => blocker_view(each)),
    }
  }
}

fn with_survey(
  reply: Reply,
  listed: Lexicon,
  selection: Selection,
  found: Survey,
  request: Request,
) -> Reply {
  match found {
    :dead(slot) => Reply {
      ..reply,
      status: if reply.status is :ok { :dead_end } else { reply.status },
      surviving: 0,
      dead: slot_view(slot),
      suggestions: [],
    }
    :alive(stocks) => {
      ids = survey.ids_in(stocks, selection.slot).list()
      views = stocks.map(stock => {
        NextView { slot: slot_view(stock.selection.slot), surviving: stock.ids.list().size }
      })

      Reply {
        ..reply,
        surviving: ids.size,
        next: views.sorted_by(view => view.surviving).first(),
        suggestions: rank.best(listed, selection, ids, request.theme_words(), request.limit, stocks)
          .map(each => suggestion_view(each, selection)),
      }
    }
  }
}

// Drops the worst suggestions until the reply fits, but never the best one.
fn encode_to_fit(take reply: Reply) -> Text {
  loop {
    text = json.encode(reply)
    if text.size <= max_reply_size or reply.suggestions.size <= 1 { return text }
    _ = reply.suggestions.pop()
  }
}

fn suggestion_view(suggestion: Suggestion, selection: Selection) -> SuggestionView {
  SuggestionView {
    letters: letters.text(suggestion.word),
    spellings: suggestion.entry.spellings,
    score: (suggestion.score * 100.0).round() / 100.0,
    recent: suggestion.entry.is_recent,
    theme: if suggestion.is_theme { true } else { none },
    repeats: if selection.would_repeat(suggestion.word) { true } else { none },
  }
}

fn blocker_view(blocker: Constraint) -> BlockerView {
  BlockerView {
    at: blocker.crossing.at,
    slot: slot_view(blocker.crossing.slot),
    accepts: letters.text(blocker.accepts),
  }
}

fn slot_view(slot: Slot) -> SlotView {
  SlotView {
    row: slot.start.row,
    column: slot.start.column,
    direction: slot.direction,
    pattern: letters.pattern_text(slot.pattern),
  }
}
