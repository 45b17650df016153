// Replies to datagrams on one core, and remembers the answers that it has worked out lately.
import lru { Lru }
import ./answer { Answer }
import ./letters { Letter }
import ./lexicon { Lexicon }
import ./matcher { Matcher }
import ./outcome { Outcome }
import ./question { GoodRequest, Question }
import ./reply { is_reply }
import ./request { read_datagram }
import ./selection_key { key_of }

// Whether these bytes are a right reply to the datagram.
pub spec fn is_response(bytes: [u8], listed: Lexicon, datagram: [u8]) -> Bool {
  match read_datagram(datagram) {
    some(:good(request)) => is_reply(bytes, listed, request)
    some(:refusal(text)) => bytes == text.bytes
    none => false
  }
}

// This is enough for every slot of a few grids.
const max_answers = 1024
const max_answer_bytes = 512 * 1024

// In most slots no theme word fits, and then every request shares one answer.
data AnswerKey { selection: List<u8>, theme: List<List<Letter>> }

fn AnswerKey.size_in_bytes(self) -> Int { @selection.size + @theme.sum(word => 24 + word.size) }

// What one core keeps from request to request. None of it ever changes a reply.
pub type Responder {
  pub readonly listed: read Lexicon,
  matcher: Matcher,
  // These look only at the crossings. So each depends on nothing but its selection and its theme,
  // and never goes stale.
  answers: Lru<AnswerKey, Answer> = Lru.new(max_answers, max_answer_bytes),
  pub readonly reply: List<u8> = [],
}
  claim identical(@matcher.listed, @listed) and lru.is_well_formed(@answers)
  claim every entry in @answers.entries {
    entry.key.selection == key_of(entry.value.question.selection)
      and entry.key.theme == entry.value.question.theme
      and entry.value.question.look is :crossings
      and entry.value.is_right(@listed)
  }
  claim every method { identical(@listed, old @listed) }

pub fn Responder.new(listed: Lexicon) -> Responder {
  claim identical(result.listed, listed)

  Responder { listed, matcher: Matcher.new(listed) }
}

// Writes `reply`, or returns false for a datagram that should get none.
pub fn Responder.respond(edit self, datagram: [u8]) -> Bool {
  claim result == (read_datagram(datagram) is not none)
  claim if result { is_response(@reply, @listed, datagram) }

  @reply.clear()
  reading = read_datagram(datagram) else return false
  match reading {
    :good(request) => @answer(request)
    :refusal(text) => @reply.extend(text)
  }

  true
}

fn Responder.answer(edit self, request: GoodRequest) {
  proved require @reply.is_empty()
  claim is_reply(@reply, @listed, request)

  question = request.question
  if question.look is :grid(_) {
    return work_out(@listed, question, edit @matcher).write_reply(request, edit @reply)
  }

  key = AnswerKey { selection: selection_key.of(question.selection), theme: question.theme }
  if @answers.lookup(key) is some(known) {
    proof selection_key.keys_differ(known.question.selection, question.selection)
    return known.write_reply(request, edit @reply)
  }

  fresh = work_out(@listed, question, edit @matcher)
  fresh.write_reply(request, edit @reply)
  weight = fresh.size_in_bytes() + 2 * key.size_in_bytes()
  _ = @answers.put(key, fresh, weight)
}

fn work_out(listed: Lexicon, question: Question, edit matcher: Matcher) -> Answer {
  proved require identical(matcher.listed, listed)
  claim identical(matcher.listed, listed)
  claim result.question == question and result.is_right(listed)

  most = answer.most_that_fit(question.selection.slot.pattern.size)
  Answer.new(listed, question, Outcome.new(listed, question, most, edit matcher))
}
