// The bytes of a right reply, in the terms that the claims use. None of this is run.
import ./answer { hundredths_in }
import ./grid { Selection, Slot }
import ./lexicon { Lexicon }
import ./outcome { Outcome, eligible_count }
import ./outlook { Outlook }
import ./question { GoodRequest }
import ./rank { Suggestion }
import ./repeat_terms { is_repeat }
import ./rules { shelf_for, valid_count }
import ./search { Room }
import ./shelf { Shelf, letter_of }

// Whether this is a right reply, with the first few suggestions of some right outcome.
pub spec fn is_reply(bytes: [u8], listed: Lexicon, request: GoodRequest) -> Bool {
  any outcome: Outcome {
    outcome.is_right(listed, request.question) and any sent in 0..outcome.best.size + 1 {
      is_reply_with(bytes, listed, request, outcome, sent)
    }
  }
}

pub spec fn is_reply_with(
  bytes: [u8],
  listed: Lexicon,
  request: GoodRequest,
  outcome: Outcome,
  sent: Int,
) -> Bool {
  GoodRequest { id, limit, question } = request
  selection = question.selection
  bytes == `{"id":`.bytes + signed_decimal(id) + body_of(listed, selection, outcome, sent)
    // The best suggestion is never cut, but the others are sent only if they fit.
    and min(min(limit, outcome.best.size), 1) <= sent <= limit
    and (sent <= 1 or bytes.size <= 1400)
    and (sent == min(limit, eligible_count(listed, question))
      or bytes.size
          + ",".size
          + next_size(shelf_for(listed, selection.slot), selection, outcome.best, sent)
        > 1400)
}

// The size of the next suggestion or, if it hasn't been worked out, the least that it could be.
pub spec fn next_size(shelf: Shelf, selection: Selection, best: [Suggestion], sent: Int) -> Int {
  if 0 <= sent < best.size {
    suggestion_json(shelf, selection, best[sent]).size
  } else {
    least_size(shelf)
  }
}

pub spec fn least_size(shelf: Shelf) -> Int {
  `{"letters":"","spellings":[""],"score":1,"recent":true}`.size + shelf.length
}

// All that comes after the id.
pub spec fn body_of(listed: Lexicon, selection: Selection, outcome: Outcome, sent: Int) -> [u8] {
  head_of(outcome, selection.slot, valid_count(listed, selection))
    + `,"suggestions":[`.bytes
    + suggestions_json(shelf_for(listed, selection.slot), selection, outcome.best, sent)
    + [']']
    + (if outcome.finding is :blocked(by) { blocked_by_json(by) } else { [] })
    + ['}']
}

pub spec fn status_of(outcome: Outcome) -> [u8] {
  match outcome.finding {
    :valid(_, _) if outcome.outlook is some(outlook) and outlook.verdict is :dead(_) =>
      "dead_end".bytes
    :valid(_, _) => "ok".bytes
    :no_word_fits => "no_word_fits".bytes
    :already_in_grid => "already_in_grid".bytes
    :blocked(_) => "blocked".bytes
  }
}

// The fields between the id and the suggestions.
pub spec fn head_of(outcome: Outcome, slot: Slot, count: Int) -> [u8] {
  `,"status":"`.bytes
    + status_of(outcome)
    + `","slot":`.bytes
    + slot_json(slot)
    + `,"count":`.bytes
    + signed_decimal(count)
    + if outcome.outlook is some(outlook) { outlook_json(outlook) } else { [] }
}

pub spec fn outlook_json(outlook: Outlook) -> [u8] {
  `,"surviving":`.bytes + signed_decimal(outlook.words.size()) + match outlook.verdict {
    :dead(slot) => `,"dead":`.bytes + slot_json(slot)
    :next(slot, surviving) => `,"next":{"slot":`.bytes
      + slot_json(slot)
      + `,"surviving":`.bytes
      + signed_decimal(surviving)
      + ['}']
    :finished => []
  }
}

pub spec fn slot_json(slot: Slot) -> [u8] {
  `{"row":`.bytes
    + signed_decimal(slot.start.row)
    + `,"column":`.bytes
    + signed_decimal(slot.start.column)
    + `,"direction":"`.bytes
    + slot.direction.name.bytes
    + `","pattern":"`.bytes
    + slot.pattern.map(cell => if cell is some(letter) { capital(letter) } else { '.' })
    + `"}`.bytes
}

pub spec fn capital(letter: Int) -> u8 { u8.wrap('A' + letter) }

pub spec fn comma_before(place: Int) -> [u8] {
  if place > 0 { [','] } else { [] }
}

// The first `count` suggestions.
pub spec fn suggestions_json(
  shelf: Shelf,
  selection: Selection,
  best: [Suggestion],
  count: Int,
) -> [u8] {
  if not 0 < count <= best.size { return [] }
  suggestions_json(shelf, selection, best, count - 1)
    + comma_before(count - 1)
    + suggestion_json(shelf, selection, best[count - 1])
}

pub spec fn suggestion_json(shelf: Shelf, selection: Selection, suggestion: Suggestion) -> [u8] {
  `{"letters":"`.bytes
    + letters_of(shelf, suggestion.id)
    + `","spellings":[`.bytes
    + spellings_json(shelf, suggestion.id)
    + `],"score":`.bytes
    + score_json(hundredths_in(suggestion.score) else 0)
    + (if shelf.is_marked_recent(suggestion.id) {
      `,"recent":true`.bytes
    } else {
      `,"recent":false`.bytes
    })
    + (if suggestion.is_theme { `,"theme":true`.bytes } else { [] })
    + (if is_repeat(shelf, selection, suggestion.id) { `,"repeats":true`.bytes } else { [] })
    + ['}']
}

pub spec fn letters_of(shelf: Shelf, id: Int) -> [u8] {
  range_list(0, shelf.length).map(at => capital(letter_of(shelf.columns, id, at)))
}

pub spec fn spellings_json(shelf: Shelf, id: Int) -> [u8] {
  quoted(shelf.spellings(id), shelf.spellings(id).size)
}

// The first `count` spellings. None of them has a character that needs escaping.
pub spec fn quoted(spellings: [List<u8>], count: Int) -> [u8] {
  if not 0 < count <= spellings.size { return [] }
  quoted(spellings, count - 1) + comma_before(count - 1) + ['"'] + spellings[count - 1] + ['"']
}

// A score has two places, less any zeros at the end of them.
pub spec fn score_json(hundredths: Int) -> [u8] {
  (tenth, hundredth) = (u8.wrap('0' + hundredths / 10 % 10), u8.wrap('0' + hundredths % 10))
  signed_decimal(hundredths / 100)
    + if hundredths % 100 == 0 {
      []
    } else if hundredths % 10 == 0 {
      ['.', tenth]
    } else {
      ['.', tenth, hundredth]
    }
}

pub spec fn blocked_by_json(by: [Room]) -> [u8] {
  `,"blocked_by":[`.bytes + blockers_json(by, by.size) + [']']
}

// The first `count` blocking crossings.
pub spec fn blockers_json(by: [Room], count: Int) -> [u8] {
  if not 0 < count <= by.size { return [] }
  blockers_json(by, count - 1) + comma_before(count - 1) + blocker_json(by[count - 1])
}

pub spec fn blocker_json(room: Room) -> [u8] {
  `{"at":`.bytes
    + signed_decimal(room.crossing.at)
    + `,"slot":`.bytes
    + slot_json(room.crossing.slot)
    + `,"accepts":"`.bytes
    + accepted(room, 26)
    + `"}`.bytes
}

// The letters before `end` that the crossing accepts.
pub spec fn accepted(room: Room, end: Int) -> [u8] {
  if not 0 < end <= 26 { return [] }
  accepted(room, end - 1) + if room.accepts.has(end - 1) { [capital(end - 1)] } else { [] }
}
