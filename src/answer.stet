// Writes the JSON of a reply. All but the id and the limit depends only on the question.
import ./counting { none_pass }
import ./glyphs { spelled }
import ./grid { Selection, Slot }
import ./letters { alphabet_size }
import ./lexicon { Lexicon }
import ./outcome { Outcome, eligible_count }
import ./outlook { Outlook }
import ./question { GoodRequest, Question }
import ./rank { Suggestion }
import ./repeat_check
import ./reply {
  body_of, head_of, is_reply, is_reply_with, letters_of, next_size, slot_json, quoted,
  suggestions_json,
}
import ./rules { is_valid, shelf_for }
import ./search { Room }
import ./shelf { Shelf, glyph_of }

// A reply of this size travels in one Ethernet frame, so it can't be lost a piece at a time.
const max_reply_size = 1400

// A reply is `opening`, its id, and `text`, from which the last few suggestions may be left out.
// `ends` has where the suggestions end if none is sent, if one is, and so on.
pub type Answer {
  text: List<u8>,
  ends: List<Size>,
  pub readonly question: ProofOnly<Question>,
  outcome: ProofOnly<Outcome>,
}

pub spec fn Answer.is_right(self, listed: Lexicon) -> Bool {
  @outcome.is_right(listed, @question)
    and min(@outcome.best.size, 1) < @ends.size <= @outcome.best.size + 1
    and (@ends.size == @outcome.best.size + 1 or @ends[@ends.size - 1] > max_reply_size)
    and @ends[@ends.size - 1] <= @text.size
    and has_enough(@outcome, listed, @question)
    and every sent, end in @ends {
      end <= @text.size
        and @text[..end] + @tail() == body_of(listed, @question.selection, @outcome, sent)
    }
}

// What follows the suggestions, which is never cut.
spec fn Answer.tail(self) -> [u8] { @text[@ends[@ends.size - 1]..] }

// Whether the outcome has every suggestion that could fit in a reply.
pub spec fn has_enough(outcome: Outcome, listed: Lexicon, question: Question) -> Bool {
  outcome.best.size == eligible_count(listed, question)
    or is_full(outcome.best.size, question.selection.slot.pattern.size)
}

const opening = `{"id":`

pub fn Answer.new(listed: Lexicon, question: Question, outcome: Outcome) -> Answer {
  proved require outcome.is_right(listed, question) and has_enough(outcome, listed, question)
  claim result.question == question and result.is_right(listed)

  selection = question.selection
  shelf = listed.shelf(selection.slot.pattern.size)
  count = if outcome.finding is :valid(words, _) { words.count() } else { 0 }
  proof none_pass(shelf.size, id => is_valid(listed, selection, id))

  var text = List<u8>()
  text.reserve(if count > 0 { max_reply_size + 200 } else { 300 })
  add_head(edit text, outcome, selection.slot, count)
  ends = add_suggestions(edit text, shelf, selection, outcome.best)
  if outcome.finding is :blocked(by) { add_blocked_by(edit text, by) }
  text.push('}')
  text.shrink_to_fit()
  Answer { text, ends, question: proof_only(question), outcome: proof_only(outcome) }
}

pub fn Answer.size_in_bytes(self) -> Size { @text.size + 8 * @ends.size }

// Drops the worst suggestions until the reply fits, but never the best one.
pub fn Answer.write_reply(self, request: GoodRequest, edit out: List<u8>) {
  proved require out.is_empty() and request.question == @question
  claim every listed: Lexicon {
    if @is_right(listed) { is_reply(out, listed, request) }
  }

  GoodRequest { id, limit, .. } = request
  out.extend(opening)
  out.extend_number(id, 10)
  tail = @text[@ends[@ends.size - 1]..]
  room = max_reply_size - out.size - tail.size
  var sent = min(limit, @ends.size - 1)
  while sent > 1 and @ends[sent] > room { sent -= 1 }

  out.extend(@text[..@ends[sent]])
  out.extend(tail)
  prove every listed: Lexicon {
    if @is_right(listed) { is_reply_with(out, listed, request, @outcome, sent) }
  } by {
    @no_more_fit(listed, id, limit, sent)
  }
}

proof fn Answer.no_more_fit(self, listed: Lexicon, id: Int, limit: Int, sent: Int) {
  spec shelf = shelf_for(listed, @question.selection.slot)
  spec count = eligible_count(listed, @question)
  spec room = max_reply_size - opening.size - signed_decimal(id).size - @tail().size

  require @is_right(listed), 0 <= sent <= min(limit, @ends.size - 1)
  require sent == min(limit, @ends.size - 1) or @ends[sent + 1] > room
  require sent <= 1 or @ends[sent] <= room

  claim sent == min(limit, count)
    or @ends[sent] + 1 + next_size(shelf, @question.selection, @outcome.best, sent) > room

  if @outcome.finding is :valid(_, _) {
    sizes_add_up(shelf, @question.selection, @outcome.best, sent)
    if sent + 1 < @ends.size {
      prove @ends[sent + 1] + @tail().size
        == body_of(listed, @question.selection, @outcome, sent + 1).size
    }
  } else {
    prove every word: Int { not is_valid(listed, @question.selection, word) }

    none_pass(shelf.size, word => is_valid(listed, @question.selection, word))
  }
}

// No reply is shorter than this much, with each suggestion's letters added.
const least_reply = `{"id":0,"status":"ok","slot":{"row":0,"column":0,"direction":"down",`.size
  + `"pattern":""},"count":1,"suggestions":[]}`.size

const least_suggestion = `{"letters":"","spellings":["a"],"score":1,"recent":true}`.size

// Whether no reply has room for more suggestions than this.
spec fn is_full(count: Int, length: Int) -> Bool {
  least_reply + (count + 1) * (least_suggestion + length) > max_reply_size
}

pub fn most_that_fit(length: Size) -> Size {
  claim is_full(result, length) and (length > grid.max_side or result > 0)

  (max_reply_size - least_reply) / (least_suggestion + length)
}

proof fn sizes_add_up(shelf: Shelf, selection: Selection, best: [Suggestion], count: Int) {
  require 0 <= count <= best.size
  claim suggestions_json(shelf, selection, best, count).size
    >= count * (least_suggestion + shelf.length) - 1

  if count > 0 { sizes_add_up(shelf, selection, best, count - 1) }
}

fn status_name(outcome: Outcome) -> Str {
  claim result.bytes == reply.status_of(outcome)

  match outcome.finding {
    :valid(_, _) => if outcome.outlook?.verdict is some(:dead(_)) { "dead_end" } else { "ok" }
    :no_word_fits => "no_word_fits"
    :already_in_grid => "already_in_grid"
    :blocked(_) => "blocked"
  }
}

fn add_head(edit text: List<u8>, outcome: Outcome, slot: Slot, count: Size) {
  claim text == old text + head_of(outcome, slot, count)

  text.extend(`,"status":"`)
  text.extend(status_name(outcome))
  text.extend(`","slot":`)
  add_slot(edit text, slot)
  text.extend(`,"count":`)
  text.extend_number(count, 10)
  if outcome.outlook is some(outlook) { add_outlook(edit text, outlook) }
}

fn add_outlook(edit text: List<u8>, outlook: Outlook) {
  claim text == old text + reply.outlook_json(outlook)

  text.extend(`,"surviving":`)
  text.extend_number(outlook.words.count(), 10)
  match outlook.verdict {
    :dead(slot) => {
      text.extend(`,"dead":`)
      add_slot(edit text, slot)
    }
    :next(slot, surviving) => {
      text.extend(`,"next":{"slot":`)
      add_slot(edit text, slot)
      text.extend(`,"surviving":`)
      text.extend_number(surviving, 10)
      text.push('}')
    }
    :finished => {}
  }
}

fn add_slot(edit text: List<u8>, slot: Slot) {
  claim text == old text + slot_json(slot)

  text.extend(`{"row":`)
  text.extend_number(slot.start.row, 10)
  text.extend(`,"column":`)
  text.extend_number(slot.start.column, 10)
  text.extend(`,"direction":"`)
  text.extend(slot.direction.name)
  text.extend(`","pattern":"`)
  for cell in slot.pattern {
    text.push(if cell is some(letter) { 'A' + letter } else { '.' })
  }

  text.extend(`"}`)
}

// Returns where the list's items end with no suggestions, and after each one that it has room for.
fn add_suggestions(
  edit text: List<u8>,
  shelf: Shelf,
  selection: Selection,
  best: [Suggestion],
) -> List<Size> {
  proved require every suggestion in best { suggestion.id < shelf.size }
  claim min(best.size, 1) < result.size <= best.size + 1
  claim result.size == best.size + 1 or result[result.size - 1] > max_reply_size
  claim every sent, end in result {
    end < text.size
      and text[..end]
        == old text + `,"suggestions":[`.bytes + suggestions_json(shelf, selection, best, sent)
  }

  claim text[result[result.size - 1]..] == [']']

  text.extend(`,"suggestions":[`)
  var ends = List<Size>()
  ends.reserve(best.size + 1)
  ends.push(text.size)
  for place, suggestion in best {
    invariant ends.size == place + 1
      and text
        == old text + `,"suggestions":[`.bytes + suggestions_json(shelf, selection, best, place)

    if place > 0 and text.size > max_reply_size { break }
    if place > 0 { text.push(',') }
    add_suggestion(edit text, shelf, selection, suggestion)
    ends.push(text.size)
  }

  text.push(']')
  ends
}

inline fn add_suggestion(
  edit text: List<u8>,
  shelf: Shelf,
  selection: Selection,
  suggestion: Suggestion,
) {
  proved require suggestion.id < shelf.size
  claim text == old text + reply.suggestion_json(shelf, selection, suggestion)

  var word = [u8(0); grid.max_side], spelling = [u8(0); 2 * grid.max_side], size: Size = 0
  for at in 0..shelf.length {
    invariant at <= word.size
      and every done in 0..at { word[done] == letters_of(shelf, suggestion.id)[done] }
    invariant size <= spelling.size
      and spelling[..size]
        == spelled(range_list(0, at).map(k => glyph_of(shelf.columns, suggestion.id, k)))

    glyph = shelf.glyph(suggestion.id, at)
    word[at] = 'A' + (glyph & 31)
    size = glyphs.spell(glyph, edit spelling, size)
  }

  prove word[..shelf.length] == letters_of(shelf, suggestion.id)
  text.extend(`{"letters":"`)
  text.extend(word[..shelf.length])
  text.extend(`","spellings":[`)
  if shelf.spelled_elsewhere(suggestion.id) is some(line) {
    add_spellings(edit text, line)
  } else {
    text.push('"')
    text.extend(spelling[..size])
    text.push('"')
  }

  text.extend(`],"score":`)
  add_score(
    edit text,
    hundredths_in(suggestion.score) else panic("a score is at most a count of words"),
  )
  text.extend(if shelf.is_recent(suggestion.id) { `,"recent":true` } else { `,"recent":false` })
  if suggestion.is_theme { text.extend(`,"theme":true`) }
  if repeat_check.would_repeat(shelf, selection, suggestion.id) { text.extend(`,"repeats":true`) }
  text.push('}')
}

// There are tabs between the spellings.
fn add_spellings(edit text: List<u8>, line: Str) {
  claim text == old text + quoted(line.bytes.parts('\t'), line.bytes.parts('\t').size)

  spellings = line.split('\t').list()
  for place, spelling in spellings {
    if place > 0 { text.push(',') }
    text.push('"')
    text.extend(spelling)
    text.push('"')
  }
}

pub fn hundredths_in(score: F64) -> Int? { (score * 100.0).round().to_int() }

fn add_score(edit text: List<u8>, hundredths: Int) {
  claim text == old text + reply.score_json(hundredths)

  text.extend_number(hundredths / 100, 10)
  if hundredths % 100 != 0 { text.extend(['.', '0' + u8(hundredths / 10 % 10)]) }
  if hundredths % 10 != 0 { text.push('0' + u8(hundredths % 10)) }
}

fn add_blocked_by(edit text: List<u8>, blockers: [Room]) {
  claim text == old text + reply.blocked_by_json(blockers)

  text.extend(`,"blocked_by":[`)
  for place, blocker in blockers {
    if place > 0 { text.push(',') }
    add_blocker(edit text, blocker)
  }

  text.push(']')
}

fn add_blocker(edit text: List<u8>, blocker: Room) {
  claim text == old text + reply.blocker_json(blocker)

  text.extend(`{"at":`)
  text.extend_number(blocker.crossing.at, 10)
  text.extend(`,"slot":`)
  add_slot(edit text, blocker.crossing.slot)
  text.extend(`,"accepts":"`)
  for letter in 0..alphabet_size {
    if blocker.accepts.has(letter) { text.push('A' + u8(letter)) }
  }

  text.extend(`"}`)
}
