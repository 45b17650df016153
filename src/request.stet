// Reads a request, which is one JSON object in one datagram. README.md describes its fields.
import format
import json { Json }
import unicode
import ./grid { Direction, GridError, Position, Slot }
import ./letters { Letter }
import ./merit { is_theme_word }
import ./question { GoodRequest, Look, Question }
import ./refusal { Fault }
import ./shelf { Shelf }

type Limit = Int where 0 <= it <= 100

type LookName = crossings | grid

type Theme = List<Text> where it.size <= 20

data Request is Json {
  id: Int,
  grid: List<Text>,
  row: Int,
  column: Int,
  direction: Direction,
  limit: Limit = 10,
  look: LookName = :crossings,
  theme: Theme = [],
}

pub const field_names = format.names_of<Request, json.Format>()

data NoSlot {}

// A refusal is the whole text of its reply.
pub type Reading = good(GoodRequest) | refusal(Text)

// Returns none for a datagram that should get no reply. Every reply has a status, so two servers
// can't be tricked into refusing each other's replies forever.
pub fn read_datagram(datagram: [u8]) -> Reading? {
  // A good request is never refused or ignored.
  claim if json.decode_strict<Request>(datagram) returns request
      and interpret(request) returns good {
    result is some(:good(found)) and found == good
  }

  // Most datagrams are good requests, and those can be read without building a tree.
  :good(interpret(json.decode_strict<Request>(datagram)) catch _ {
    return read_with_care(datagram)
  })
}

fn read_with_care(datagram: [u8]) -> Reading? {
  message = json.parse(datagram) catch _ { return none }
  if message.root().get("status") is not none { return none }
  id = try message.at("id").as_int()

  good = interpret(message.root().decode_strict<Request>()) catch e {
    fault: Fault = match e {
      json.Error(problem) => :bad_json(problem)
      GridError(problem) => :bad_grid(problem)
      NoSlot(_) => :no_slot
    }

    return :refusal(refusal.of(id, fault, message.root()))
  }

  :good(good)
}

fn interpret(request: Request) -> GoodRequest {
  spec cursor_given = Position { row: request.row, column: request.column }
  claim if succeeds { result.id == request.id and result.limit == request.limit }
  claim if succeeds {
    result.question.selection.slot.is_under(cursor_given, request.direction)
  }

  claim if succeeds {
    grid.parse(request.grid).has_selection(result.question.selection)
  }

  claim if succeeds {
    match request.look {
      :crossings => result.question.look is :crossings
      :grid => result.question.look == :grid(grid.parse(request.grid))
    }
  }

  claim if succeeds {
    is_theme_for(result.question.theme, request.theme, result.question.selection.slot.pattern)
  }

  claim if grid.parse(request.grid) returns puzzle {
    succeeds == any slot: Slot {
      puzzle.has_slot(slot) and slot.is_under(cursor_given, request.direction)
    }
  }

  cursor = Position { row: request.row, column: request.column }
  puzzle = grid.parse(request.grid)
  selection = puzzle.select(cursor, request.direction) else fail NoSlot {}
  look: Look = if request.look is :grid { :grid(puzzle) } else { :crossings }
  theme = words_that_fit(request.theme, selection.slot.pattern)
  GoodRequest {
    id: request.id,
    limit: request.limit,
    question: Question.new(selection, look, theme),
  }
}

// Whether, of the words that fit the pattern, the theme has just those that were spelled out.
spec fn is_theme_for(theme: [List<Letter>], spellings: [Text], pattern: [Letter?]) -> Bool {
  every shelf: Shelf {
    every id: Int {
      if shelf.fits(id, pattern) {
        is_theme_word(shelf, theme, id) == any spelling in spellings {
          letters_in(spelling) is some(word) and shelf.is_word(id, word)
        }
      }
    }
  }
}

// A theme word is read as an entry of the word list is.
fn letters_in(spelling: Str) -> List<Letter>? { letters.of_spelling(unicode.trim(spelling)) }

fn words_that_fit(spellings: [Text], pattern: [Letter?]) -> List<List<Letter>> {
  claim is_theme_for(result, spellings, pattern)

  var words = List<List<Letter>>()
  for spelling in spellings {
    word = letters_in(spelling) else continue
    if letters.is_match(word, pattern) { words.push(word) }
  }

  words
}
