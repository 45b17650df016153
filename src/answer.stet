// Writes the JSON of a reply. All but the id and the limit depends only on the selection.
import json
import ./glyphs
import ./grid { Selection, Slot }
import ./lexicon { Lexicon }
import ./matcher { Matcher }
import ./rank { Suggestion }
import ./search { Room }
import ./shelf { Shelf }

// A reply of this size travels in one Ethernet frame, so it can't be lost a piece at a time.
const max_reply_size = 1400

// A reply is `opening`, its id, `text` up to one of `ends`, and `closing`. There's an end for no
// suggestions, and another after each one.
pub type Answer { text: List<u8> = [], ends: List<Size> = [] }

const opening = `{"id":`
const closing = "]}"

// The answer has every suggestion that could fit in a reply.
pub fn Answer.new(listed: Lexicon, selection: Selection, edit matcher: Matcher) -> Answer {
  proved require identical(matcher.listed, listed)
  claim identical(matcher.listed, listed)

  var answer = Answer {}
  match search.find(listed, selection, edit matcher) {
    :valid(words, rooms) => {
      shelf = listed.shelf(selection.slot.pattern.size)
      answer.text.reserve(max_reply_size + 200)
      answer.begin("ok", selection.slot, words.count())
      answer.add_suggestions(shelf, rank.best(shelf, words, rooms, most_that_fit(shelf.length)))
    }
    :no_word_fits => answer.begin("no_word_fits", selection.slot, 0)
    :already_in_grid => answer.begin("already_in_grid", selection.slot, 0)
    :blocked(blockers) => {
      answer.begin("blocked", selection.slot, 0)
      answer.add_blockers(blockers)
    }
  }

  answer.text.shrink_to_fit()
  answer
}

pub fn Answer.size_in_bytes(self) -> Size { @text.size + 8 * @ends.size }

// Drops the worst suggestions until the reply fits, but never the best one.
pub fn Answer.write_reply(self, id: Int, limit: Size, edit out: List<u8>) {
  start = out.size
  out.extend(opening)
  out.extend_number(id, 10)
  room = max_reply_size - (out.size - start) - closing.size
  var sent = min(limit, @ends.size - 1)
  while sent > 1 and @ends[sent] > room { sent -= 1 }
  out.extend(@text[..@ends[sent]])
  out.extend(closing)
}

// No reply is shorter than this much, with each suggestion's letters added.
const least_reply = `{"id":0,"status":"ok","slot":{"row":0,"column":0,"direction":"down",`.size
  + `"pattern":""},"count":1,"suggestions":[]}`.size

const least_suggestion = `{"letters":"","spellings":["a"],"score":1,"recent":true}`.size

fn most_that_fit(length: Size) -> Size {
  (max_reply_size - least_reply) / (least_suggestion + length)
}

fn Answer.begin(edit self, status: Str, slot: Slot, count: Size) {
  @text.reserve(300)
  @text.extend(`,"status":"`)
  @text.extend(status)
  @text.extend(`","slot":`)
  @add_slot(slot)
  @text.extend(`,"count":`)
  @text.extend_number(count, 10)
  @text.extend(`,"suggestions":[`)
  @ends.push(@text.size)
}

fn Answer.add_slot(edit self, slot: Slot) {
  @text.extend(`{"row":`)
  @text.extend_number(slot.start.row, 10)
  @text.extend(`,"column":`)
  @text.extend_number(slot.start.column, 10)
  @text.extend(`,"direction":"`)
  @text.extend(slot.direction.name)
  @text.extend(`","pattern":"`)
  for cell in slot.pattern {
    @text.push(if cell is some(letter) { 'A' + letter } else { '.' })
  }

  @text.extend(`"}`)
}

fn Answer.add_suggestions(edit self, shelf: Shelf, best: [Suggestion]) {
  @ends.reserve(best.size)
  var word = [u8(0); grid.max_side], spelling = [u8(0); 2 * grid.max_side]
  for place, suggestion in best {
    if @text.size > max_reply_size { return }
    if place > 0 { @text.push(',') }
    var size = 0
    for at in 0..shelf.length {
      glyph = shelf.glyph(suggestion.id, at)
      word[at] = 'A' + (glyph & 31)
      size = glyphs.spell(glyph, edit spelling, size)
    }

    @text.extend(`{"letters":"`)
    @text.extend(word[..shelf.length])
    @text.extend(`","spellings":[`)
    if shelf.spelled_elsewhere(suggestion.id) is some(spellings) {
      @text.extend(spellings.split('\t').map(each => json.encode("{each}")).join(","))
    } else {
      @text.push('"')
      @text.extend(spelling[..size])
      @text.push('"')
    }

    @text.extend(`],"score":`)
    @add_score(suggestion.score)
    @text.extend(
      if shelf.is_recent(suggestion.id) { `,"recent":true}` } else { `,"recent":false}` }
    )
    @ends.push(@text.size)
  }
}

// A score is rounded to two places, and has no zeros at the end of them.
fn Answer.add_score(edit self, score: F64) {
  hundredths = (score * 100.0).round().to_int() else panic("a score is at most a count of words")
  @text.extend_number(hundredths / 100, 10)
  if hundredths % 100 != 0 { @text.extend(['.', '0' + u8(hundredths / 10 % 10)]) }
  if hundredths % 10 != 0 { @text.push('0' + u8(hundredths % 10)) }
}

// These are never cut, so they go before the one end.
fn Answer.add_blockers(edit self, blockers: [Room]) {
  @text.extend(`],"blocked_by":[`)
  for place, blocker in blockers {
    if place > 0 { @text.push(',') }
    @text.extend(`{"at":`)
    @text.extend_number(blocker.crossing.at, 10)
    @text.extend(`,"slot":`)
    @add_slot(blocker.crossing.slot)
    @text.extend(`,"accepts":"`)
    for letter in blocker.accepts.list() { @text.push('A' + letter) }
    @text.extend(`"}`)
  }

  @ends[0] = @text.size
}
