// A request is one JSON object in one datagram, and so is its reply. README.md describes both.
import format
import json { Json }
import lru { Lru }
import unicode
import ./answer { Answer }
import ./grid { Direction, GridError, Position, Slot }
import ./letters { Letter }
import ./lexicon { Lexicon }
import ./matcher { Matcher }
import ./merit { is_theme_word }
import ./outcome { Outcome }
import ./question { GoodRequest, Look, Question }
import ./reply { is_reply }
import ./selection_key { key_of }
import ./shelf { Shelf }

type Limit = Int where 0 <= it <= 100

type LookName = crossings | grid

type Theme = List<Text> where it.size <= 20

data Request is Json {
  id: Int,
  grid: List<Text>,
  row: Int,
  column: Int,
  direction: Direction,
  limit: Limit = 10,
  look: LookName = :crossings,
  theme: Theme = [],
}

data Refusal is Json { id: Int, status: Text = "bad_request", error: Text }

data NoSlot {}

// A refusal is the whole text of its reply.
type Reading = good(GoodRequest) | refusal(Text)

// Returns none for a datagram that should get no reply. Every reply has a status, so two servers
// can't be tricked into refusing each other's replies forever.
fn read_datagram(datagram: [u8]) -> Reading? {
  // A good request is never refused or ignored.
  claim if json.decode_strict<Request>(datagram) returns request
      and interpret(request) returns good {
    result is some(:good(found)) and found == good
  }

  // Most datagrams are good requests, and those can be read without building a tree.
  :good(interpret(json.decode_strict<Request>(datagram)) catch _ {
    return read_with_care(datagram)
  })
}

fn read_with_care(datagram: [u8]) -> Reading? {
  message = json.parse(datagram) catch _ { return none }
  if message.root().get("status") is not none { return none }
  id = try message.at("id").as_int()

  good = interpret(message.root().decode_strict<Request>()) catch e {
    error: Text = match e {
      json.Error(problem) => describe(problem, message.root())
      GridError(problem) => problem.message
      NoSlot(_) => "no slot of two or more cells runs through that cell in that direction"
    }

    return :refusal(json.encode(Refusal { id, error }))
  }

  :good(good)
}

const field_names = format.names_of<Request, json.Format>()
const max_name_length = 40

// An error's own text hides an unknown field's name, and its path has it escaped and cut by bytes.
// So the name is taken from the request.
fn describe(problem: json.Error, request: json.Node) -> Text {
  if not "{problem.reason}".starts_with("isn't allowed here") { return "{problem}" }
  unknown = request.as_object()?.first_where(member => not field_names.has(member.name))
    else panic("only the request itself has fields")
  "\"{unknown.name.first_chars(max_name_length)}\": {problem.reason}"
}

fn interpret(request: Request) -> GoodRequest {
  spec cursor_given = Position { row: request.row, column: request.column }
  claim if succeeds { result.id == request.id and result.limit == request.limit }
  claim if succeeds {
    result.question.selection.slot.is_under(cursor_given, request.direction)
  }

  claim if succeeds {
    grid.parse(request.grid).has_selection(result.question.selection)
  }

  claim if succeeds {
    match request.look {
      :crossings => result.question.look is :crossings
      :grid => result.question.look == :grid(grid.parse(request.grid))
    }
  }

  claim if succeeds {
    is_theme_for(result.question.theme, request.theme, result.question.selection.slot.pattern)
  }

  claim if grid.parse(request.grid) returns puzzle {
    succeeds == any slot: Slot {
      puzzle.has_slot(slot) and slot.is_under(cursor_given, request.direction)
    }
  }

  cursor = Position { row: request.row, column: request.column }
  puzzle = grid.parse(request.grid)
  selection = puzzle.select(cursor, request.direction) else fail NoSlot {}
  look: Look = if request.look is :grid { :grid(puzzle) } else { :crossings }
  theme = words_that_fit(request.theme, selection.slot.pattern)
  GoodRequest {
    id: request.id,
    limit: request.limit,
    question: Question.new(selection, look, theme),
  }
}

// Whether, of the words that fit the pattern, the theme has just those that were spelled out.
spec fn is_theme_for(theme: [List<Letter>], spellings: [Text], pattern: [Letter?]) -> Bool {
  every shelf: Shelf {
    every id: Int {
      if shelf.fits(id, pattern) {
        is_theme_word(shelf, theme, id) == any spelling in spellings {
          letters_in(spelling) is some(word) and shelf.is_word(id, word)
        }
      }
    }
  }
}

// A theme word is read as an entry of the word list is.
fn letters_in(spelling: Str) -> List<Letter>? { letters.of_spelling(unicode.trim(spelling)) }

fn words_that_fit(spellings: [Text], pattern: [Letter?]) -> List<List<Letter>> {
  claim is_theme_for(result, spellings, pattern)

  var words = List<List<Letter>>()
  for spelling in spellings {
    word = letters_in(spelling) else continue
    if letters.is_match(word, pattern) { words.push(word) }
  }

  words
}

// Whether these bytes are a right reply to the datagram.
pub spec fn is_response(bytes: [u8], listed: Lexicon, datagram: [u8]) -> Bool {
  match read_datagram(datagram) {
    some(:good(request)) => is_reply(bytes, listed, request)
    some(:refusal(text)) => bytes == text.bytes
    none => false
  }
}

// This is enough for every slot of a few grids.
const max_answers = 1024
const max_answer_bytes = 512 * 1024

// In most slots no theme word fits, and then every request shares one answer.
data AnswerKey { selection: List<u8>, theme: List<List<Letter>> }

fn AnswerKey.size_in_bytes(self) -> Int { @selection.size + @theme.sum(word => 24 + word.size) }

// What one core keeps from request to request. None of it ever changes a reply.
pub type Responder {
  pub readonly listed: read Lexicon,
  matcher: Matcher,
  // These look only at the crossings. So each depends on nothing but its selection and its theme,
  // and never goes stale.
  answers: Lru<AnswerKey, Answer> = Lru.new(max_answers, max_answer_bytes),
  pub readonly reply: List<u8> = [],
}
  claim identical(@matcher.listed, @listed) and lru.is_well_formed(@answers)
  claim every entry in @answers.entries {
    entry.key.selection == key_of(entry.value.question.selection)
      and entry.key.theme == entry.value.question.theme
      and entry.value.question.look is :crossings
      and entry.value.is_right(@listed)
  }
  claim every method { identical(@listed, old @listed) }

pub fn Responder.new(listed: Lexicon) -> Responder {
  claim identical(result.listed, listed)

  Responder { listed, matcher: Matcher.new(listed) }
}

// Writes `reply`, or returns false for a datagram that should get none.
pub fn Responder.respond(edit self, datagram: [u8]) -> Bool {
  claim result == (read_datagram(datagram) is not none)
  claim if result { is_response(@reply, @listed, datagram) }

  @reply.clear()
  reading = read_datagram(datagram) else return false
  match reading {
    :good(request) => @answer(request)
    :refusal(text) => @reply.extend(text)
  }

  true
}

fn Responder.answer(edit self, request: GoodRequest) {
  proved require @reply.is_empty()
  claim is_reply(@reply, @listed, request)

  question = request.question
  if question.look is :grid(_) {
    return work_out(@listed, question, edit @matcher).write_reply(request, edit @reply)
  }

  key = AnswerKey { selection: selection_key.of(question.selection), theme: question.theme }
  if @answers.lookup(key) is some(known) {
    proof selection_key.keys_differ(known.question.selection, question.selection)
    return known.write_reply(request, edit @reply)
  }

  fresh = work_out(@listed, question, edit @matcher)
  fresh.write_reply(request, edit @reply)
  weight = fresh.size_in_bytes() + 2 * key.size_in_bytes()
  _ = @answers.put(key, fresh, weight)
}

fn work_out(listed: Lexicon, question: Question, edit matcher: Matcher) -> Answer {
  proved require identical(matcher.listed, listed)
  claim identical(matcher.listed, listed)
  claim result.question == question and result.is_right(listed)

  most = answer.most_that_fit(question.selection.slot.pattern.size)
  Answer.new(listed, question, Outcome.new(listed, question, most, edit matcher))
}
