// Makes puzzles, and compares the server's replies with what model.tests says that they should be.
import json
import random
import ./asking {
  BlockerView, Cursor, NextView, Refusal, Reply, SlotView, limit_of, request, theme_of,
}
import ./grid { Direction }
import ./helpers { lexicon_of, random_text, respond_afresh }
import ./letters
import ./model { Choice, OpenSlot, Puzzle }

type Look = crossings | grid

fn random_word(edit rng: random.Rng) -> Text {
  size = 2 + rng.below(3)
  random_text(edit rng, ["a", "ã", "c", "ç", "o", "O", "z", "z-"], size)
}

// With so few letters, words often fit, cross, tie and repeat.
fn random_puzzle(seed: Size) -> Puzzle {
  var rng = random.new(seed)
  height = 1 + rng.below(5)
  width = 1 + rng.below(5)
  cells: List<Str> = [".", ".", ".", ".", "#", "A", "ã", "ç", "O", "z"]
  word_count = rng.below(if seed % 2 == 0 { 40 } else { 150 })  // Short lists block more often.
  Puzzle {
    words: List.filled_by(word_count, _ => random_word(edit rng)),
    recent: List.filled_by(15, _ => random_word(edit rng)),
    rows: List.filled_by(height, _ => random_text(edit rng, cells, width)),
    row: rng.below(height),
    column: rng.below(width),
    is_across: rng.below(2) == 0,
  }
}

fn ask_about(puzzle: Puzzle, limit: Size, look: Look) -> Text {
  direction: Direction = if puzzle.is_across { :across } else { :down }
  cursor = Cursor { row: puzzle.row, column: puzzle.column, direction }
  more = limit_of(limit) + ",\"look\":\"{look.name}\"" + theme_of(puzzle.theme)
  listed = lexicon_of(puzzle.words.join(" "), puzzle.recent.join(" "))
  respond_afresh(listed, request(puzzle.rows, more, cursor)) else panic("a request gets a reply")
}

fn check_suggestions(reply: Reply, choices: [Choice], limit: Size) {
  expect reply.suggestions.size == min(limit, choices.size)
  for at, view in reply.suggestions {
    choice = choices[at]
    expect view.letters == choice.letters and view.spellings == choice.spellings
    expect view.recent == choice.is_recent and (view.score - choice.score).abs() <= 0.005
    expect view.theme == if choice.is_theme { true } else { none }
    expect view.repeats == if choice.is_repeat { true } else { none }
  }
}

// Compares the server's reply with the model's, and returns what kind of reply it was.
fn compare_with_model(puzzle: Puzzle, limit: Size) -> Text {
  text = ask_about(puzzle, limit, :crossings)
  if puzzle.slot().is_empty() {
    expect json.decode<Refusal>(text).status == :bad_request
    return "no slot"
  }

  reply = json.decode<Reply>(text)
  choices = puzzle.choices()
  expect (reply.slot.row, reply.slot.column) == puzzle.slot()[0]
  expect reply.count == choices.size
  check_suggestions(reply, choices, limit)

  expect (reply.status == :ok) == (choices.size > 0)
  expect (reply.status == :no_word_fits) == puzzle.fitting().is_empty()
  expect (reply.status == :blocked) == (choices.is_empty() and not puzzle.unused().is_empty())
  blockers = reply.blocked_by else []
  if reply.status == :blocked {
    check_blockers(puzzle, blockers)
  } else {
    expect blockers.is_empty()
  }

  if blockers.size > 1 { "blocked together" } else { reply.status.name }
}

fn check_blockers(puzzle: Puzzle, blockers: [BlockerView]) {
  named = blockers.map(blocker => {
    run = puzzle.crossings().first_where(each => each[0] == (blocker.slot.row, blocker.slot.column))
      else panic("a blocker is an unfinished crossing")
    expect run.has(puzzle.slot()[blocker.at])
    copy run
  })

  expect puzzle.passing(named).is_empty()
  for spared in named {
    expect not puzzle.passing(named.filter(run => run != spared)).is_empty()
  }

  expect (named.size == 1) == puzzle.crossings().any(run => puzzle.passing([run]).is_empty())
}

test "every kind of reply agrees with the model" {
  set_time_limit(120s)
  var kinds = Map<Text, Int>()
  for seed in 0..6000 {
    kinds.increment(compare_with_model(random_puzzle(seed), seed % 13))
  }

  expect kinds.size == 6 and kinds.all((_, count) => count >= 10)
}

fn view_of(slot: OpenSlot) -> SlotView {
  direction: Direction = if slot.is_across() { :across } else { :down }
  SlotView { row: slot.run[0].0, column: slot.run[0].1, direction, pattern: slot.pattern }
}

// Compares a look across the grid with the model's, and returns what kind of reply it was.
fn compare_look_with_model(puzzle: Puzzle, limit: Size) -> Text {
  (text, near_text) = (ask_about(puzzle, limit, :grid), ask_about(puzzle, limit, :crossings))
  if puzzle.slot().is_empty() {
    expect text == near_text
    return "no slot"
  }

  (reply, near) = (json.decode<Reply>(text), json.decode<Reply>(near_text))
  (slots, rounds) = puzzle.after_rounds()
  choices = puzzle.surviving_choices(slots)
  check_suggestions(reply, choices, limit)

  var expected = Reply { ..near, surviving: choices.size, suggestions: reply.suggestions }
  tightest = slots.sorted_by(slot => slot.words.size).first() else {
    expect reply == expected
    return "no open slot"
  }

  if tightest.words.is_empty() {
    expected.dead = view_of(tightest)
    if near.status is :ok { expected.status = :dead_end }
  } else {
    expected.next = NextView { slot: view_of(tightest), surviving: tightest.words.size }
  }

  expect reply == expected
  "{if tightest.words.is_empty() { "dead" } else { "alive" }} after {min(rounds, 3)}"
}

// A nearly empty grid lives through more rounds.
fn open_puzzle(seed: Size) -> Puzzle {
  var rng = random.new(seed)
  rows = List.filled_by(4, _ => random_text(edit rng, [".", ".", ".", "#"], 4))
  Puzzle { ..random_puzzle(seed), rows, words: List.filled_by(20, _ => random_word(edit rng)) }
}

test "every kind of look across the grid agrees with the model" {
  set_time_limit(120s)
  var kinds = Map<Text, Int>()
  for seed in 0..6000 {
    puzzle = if seed < 4500 { random_puzzle(seed) } else { open_puzzle(seed) }
    kinds.increment(compare_look_with_model(puzzle, seed % 13))
  }

  expect kinds.size == 10 and kinds.all((_, count) => count >= 10)
}

test "replies to requests with a theme agree with the model, with either look" {
  set_time_limit(120s)
  var reordered = 0, reordered_across = 0, left_out = 0
  for seed in 0..3000 {
    var rng = random.new(-1 - seed)
    usual = if seed % 4 == 0 { open_puzzle(seed) } else { random_puzzle(seed) }
    puzzle = Puzzle { ..usual, theme: List.filled_by(rng.below(21), _ => random_word(edit rng)) }
    if compare_with_model(puzzle, seed % 13) == "no slot" { continue }
    _ = compare_look_with_model(puzzle, seed % 13)

    (slots, _) = puzzle.after_rounds()
    (near, far) = (puzzle.choices(), puzzle.surviving_choices(slots))
    reordered += Int(near.first()?.letters != usual.choices().first()?.letters)
    reordered_across += Int(far.first()?.letters != usual.surviving_choices(slots).first()?.letters)
    left_out += Int(far.count(each => each.is_theme) < near.count(each => each.is_theme))
  }

  expect min(reordered, reordered_across) >= 50 and left_out >= 50
}

// With two letters and few empty cells, a word often completes several crossings, and repeats.
fn crowded_puzzle(seed: Size) -> Puzzle {
  var rng = random.new(seed)
  side = 3 + rng.below(3)
  cells: List<Str> = ["A", "ã", "O", "O", "#", "#", ".", "."]
  Puzzle {
    words: List.filled_by(60, n => random_text(edit rng, ["a", "o"], 2 + n % 4)),
    recent: [],
    rows: List.filled_by(side, _ => random_text(edit rng, cells, side)),
    row: rng.below(side),
    column: rng.below(side),
    is_across: rng.below(2) == 0,
  }
}

test "a suggestion is marked exactly when writing it in puts a word in the grid again" {
  set_time_limit(120s)
  var marked = 0, unmarked = 0, marked_across = 0
  for seed in 0..6000 {
    puzzle = crowded_puzzle(seed)
    if compare_with_model(puzzle, 12) == "no slot" { continue }
    _ = compare_look_with_model(puzzle, 12)

    choices = puzzle.choices()
    marked += choices.count(each => each.is_repeat)
    unmarked += choices.count(each => not each.is_repeat)
    marked_across += puzzle.surviving_choices(puzzle.after_rounds().0).count(each => each.is_repeat)
  }

  expect min(marked, unmarked) >= 500 and marked_across >= 20
}

// The list has a word for each slot of a finished grid, and then some of the grid is erased.
test "a grid that can be finished isn't dead, and each of the words that finish it survives" {
  set_time_limit(120s)
  var checked = 0
  for seed in 0..300 {
    var rng = random.new(seed)
    rows = List.filled_by(4, _ => random_text(edit rng, ["A", "C", "E", "O", "S", "Z", "#"], 5))
    finished = Puzzle { words: [], recent: [], rows, row: 0, column: 0, is_across: true }
    words = finished.placed()
    if Set.of(words).size < words.size { continue }
    erased = rows.map(
      row => row.bytes
        .map(cell => if cell != '#' and rng.below(4) > 0 { u8('.') } else { cell })
        .utf8_lossy()
    )
    puzzle = Puzzle {
      ..finished,
      rows: erased,
      words: List.filled_by(15, _ => random_word(edit rng)) + words,
    }

    for slot in puzzle.open_slots() {
      (row, column) = slot.run[0]
      reply = json.decode<Reply>(
        ask_about(Puzzle { ..puzzle, row, column, is_across: slot.is_across() }, 100, :grid)
      )
      word = slot.run.map(((y, x)) => rows[y][x]).utf8_lossy()
      expect reply.status == :ok and reply.dead is none
      expect reply.suggestions.any(view => view.letters == word)
      checked += 1
    }
  }

  expect checked > 1000
}

// In a crossing of two cells, A leaves 2 words, B leaves 3, and so on. The long words are shuffles
// of two sets of letters, which tie as well, since 2 * 6 is 3 * 4.
fn puzzle_with_ties(seed: Size) -> Puzzle {
  var rng = random.new(seed)
  width = 20 + rng.below(21)
  common = random_text(edit rng, ["a", "b", "c", "d", "e", "f"], width - 2)
  long_words = List.filled_by(8, n => {
    var word = (common + if n % 2 == 0 { "ae" } else { "bc" }).into_bytes()
    rng.shuffle(edit word)
    word.utf8_lossy()
  })

  var words = copy long_words
  for first in 0..6 {
    for second in 0..first + 2 { words.push(letters.text([u8(first), u8(second)])) }
  }

  rows = List.filled(2, ".".repeat(width))
  Puzzle { words, recent: long_words[..3].list(), rows, row: 0, column: 0, is_across: true }
}

test "long slots, whose products outgrow a float's digits, agree with the model" {
  set_time_limit(120s)
  for seed in 0..40 {
    expect compare_with_model(puzzle_with_ties(seed), 1 + seed % 8) == "ok"
  }
}
