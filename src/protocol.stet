// A request is one JSON object in one datagram, and so is its reply. README.md describes both.
import json { Json }
import lru { Lru }
import ./answer { Answer }
import ./grid { Direction, GridError, Position }
import ./lexicon { Lexicon }
import ./matcher { Matcher }
import ./selection_key

type Limit = Int where 0 <= it <= 100

data Request is Json {
  id: Int,
  grid: List<Text>,
  row: Int,
  column: Int,
  direction: Direction,
  limit: Limit = 10,
}

data Refusal is Json { id: Int, status: Text = "bad_request", error: Text }

data NoSlot {}

// This is enough for every slot of a few grids.
const max_answers = 1024
const max_answer_bytes = 512 * 1024

// What one core keeps from request to request. None of it ever changes a reply.
pub type Responder {
  listed: read Lexicon,
  matcher: Matcher,
  // An answer depends on nothing but its selection, so these never go stale.
  answers: Lru<List<u8>, Answer> = Lru.new(max_answers, max_answer_bytes),
  reply: List<u8> = [],
}
  claim identical(@matcher.listed, @listed)

pub fn Responder.new(listed: Lexicon) -> Responder {
  Responder { listed, matcher: Matcher.new(listed) }
}

// Returns none for a datagram that should get no reply. Every reply has a status, so two servers
// can't be tricked into refusing each other's replies forever.
pub fn Responder.respond(edit self, datagram: [u8]) -> edit [u8]? {
  @reply.clear()

  // Most datagrams are good requests, and those can be read without building a tree.
  @answer(json.decode_strict<Request>(datagram)) catch _ { @answer_with_care(datagram) }
  if @reply.is_empty() { none } else { @reply[..] }
}

fn Responder.answer_with_care(edit self, datagram: [u8]) {
  message = json.parse(datagram) catch _ { return }
  if message.root().get("status") is not none { return }
  id = message.at("id").as_int() else return

  @answer(message.root().decode_strict<Request>()) catch e {
    error: Text = match e {
      json.Error(problem) => "{problem}"
      GridError(problem) => problem.message
      NoSlot(_) => "no slot of two or more cells runs through that cell in that direction"
    }

    @reply.extend(json.encode(Refusal { id, error }))
  }
}

fn Responder.answer(edit self, request: Request) {
  cursor = Position { row: request.row, column: request.column }
  selection = grid.parse(request.grid).select(cursor, request.direction) else fail NoSlot {}
  key = selection_key.of(selection)
  if @answers.lookup(key) is some(known) {
    return known.write_reply(request.id, request.limit, edit @reply)
  }

  fresh = Answer.new(@listed, selection, edit @matcher)
  fresh.write_reply(request.id, request.limit, edit @reply)
  weight = fresh.size_in_bytes() + 2 * key.size
  _ = @answers.put(key, fresh, weight)
}
