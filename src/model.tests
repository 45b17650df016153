// A slow, plain reading of SPEC.md and README.md, which calls none of the server's code. It works
// by writing each listed word into the grid, and reading the grid again.
import big { Integer }

pub data Puzzle {
  words: List<Text>,
  recent: List<Text>,
  rows: List<Text>,
  row: Int,
  column: Int,
  is_across: Bool,
  theme: List<Text> = [],
}

pub type Place = (Int, Int)

// `weight` is twice the score, to the power of the number of crossings, which makes it exact.
pub data Choice {
  letters: Text,
  spellings: List<Text>,
  score: F64,
  weight: Integer,
  is_recent: Bool,
  is_theme: Bool,
  is_repeat: Bool,
}

// These are all the characters that the tests use.
fn plain(spelling: Str) -> Text {
  spelling.replace("ã", "a").replace("ç", "c").replace("-", "").upper_ascii()
}

fn fits(word: Str, pattern: Str) -> Bool {
  word.size == pattern.size
    and List.filled_by(word.size, i => i).all(i => pattern[i] == '.' or pattern[i] == word[i])
}

fn Puzzle.listed(self) -> List<Text> { Set.of(@words.map(word => plain(word))).keys() }

fn Puzzle.cells(self) -> Map<Place, u8> {
  var cells = Map<Place, u8>()
  for row, line in @rows {
    for column, cell in plain(line).bytes { cells[(row, column)] = cell }
  }

  cells
}

fn read_off(cells: Map<Place, u8>, run: [Place]) -> Text {
  run.map(place => cells[place]).utf8_lossy()
}

fn Puzzle.runs(self, is_across: Bool) -> List<List<Place>> {
  cells = @cells()
  var runs: List<List<Place>> = [[]]
  side = max(@rows.size, plain(@rows[0]).size)
  for line in 0..side {
    for step in 0..=side {
      place = if is_across { (line, step) } else { (step, line) }
      if cells.get(place) is none | some('#') {
        runs.push([])
      } else {
        runs[runs.size - 1].push(place)
      }
    }
  }

  runs.filter(run => run.size >= 2)
}

// This is empty if no slot is selected.
pub fn Puzzle.slot(self) -> List<Place> {
  @runs(@is_across).filter(run => run.has((@row, @column))).flat_map(run => run)
}

pub fn Puzzle.placed(self) -> List<Text> { @words_in(@cells()) }

fn Puzzle.words_in(self, cells: Map<Place, u8>) -> List<Text> {
  (@runs(true) + @runs(false)).map(run => read_off(cells, run)).filter(text => not text.has('.'))
}

fn Puzzle.cells_with(self, word: Str) -> Map<Place, u8> {
  var cells = @cells()
  for at, place in @slot() { cells[place] = word[at] }
  cells
}

// Whether the grid has more spare copies of its words once `word` is in the slot.
fn Puzzle.is_repeat(self, word: Str) -> Bool {
  (before, after) = (@placed(), @words_in(@cells_with(word)))
  after.size - Set.of(after).size > before.size - Set.of(before).size
}

pub fn Puzzle.crossings(self) -> List<List<Place>> {
  slot = @slot()
  @runs(not @is_across)
    .filter(run => run.any(place => slot.has(place)) and read_off(@cells(), run).has('.'))
}

pub fn Puzzle.fitting(self) -> List<Text> {
  pattern = read_off(@cells(), @slot())
  @listed().filter(word => fits(word, pattern))
}

pub fn Puzzle.unused(self) -> List<Text> {
  placed = @placed()
  @fitting().filter(word => not placed.has(word))
}

// Returns the listed words that fit a crossing once `word` is in the slot.
fn Puzzle.left_by(self, word: Str, crossing: [Place]) -> List<Text> {
  pattern = read_off(@cells_with(word), crossing)
  @listed().filter(other => fits(other, pattern))
}

// Returns the unused words that leave a listed word in each of these crossings.
pub fn Puzzle.passing(self, crossings: [List<Place>]) -> List<Text> {
  @unused().filter(word => crossings.all(crossing => not @left_by(word, crossing).is_empty()))
}

// Returns every valid candidate, best first.
pub fn Puzzle.choices(self) -> List<Choice> {
  placed = @placed()
  @ranked(@passing(@crossings()), (_, other) => not placed.has(other))
}

// `is_free` says whether a crossing may use a word.
fn Puzzle.ranked(self, words: [Text], is_free: fn([Place], Str) -> Bool) -> List<Choice> {
  crossings = @crossings()
  var choices = words.map(word => {
    is_recent = @recent.any(spelling => plain(spelling) == word)
    var score = 1.0
    var weight = Integer.from_int(if is_recent { 1 } else { 2 }).pow(max(crossings.size, 1))
    for crossing in crossings {
      free = @left_by(word, crossing).count(other => other != word and is_free(crossing, other))
      score *= F64(free).pow(1.0 / F64(crossings.size))
      weight = weight.mul_int(free)
    }

    spellings = Set.of(@words.filter(spelling => plain(spelling) == word)).keys()
    Choice {
      letters: word,
      spellings,
      score: if is_recent { score / 2.0 } else { score },
      weight,
      is_recent,
      is_theme: @theme.any(spelling => plain(spelling) == word),
      is_repeat: @is_repeat(word),
    }
  })

  // The sort is stable.
  choices.sort_with((a, b) => (b.weight.compare(a.weight), a.is_recent) < (0, b.is_recent))
  choices.filter(choice => choice.is_theme) + choices.filter(choice => not choice.is_theme)
}

// An open slot, and the words that it has left.
pub data OpenSlot { run: List<Place>, pattern: Text, words: List<Text> }

pub fn OpenSlot.is_across(self) -> Bool { @run[0].0 == @run[1].0 }

// These are in the order that breaks ties, and have the words that they start with.
pub fn Puzzle.open_slots(self) -> List<OpenSlot> {
  (cells, listed, placed) = (@cells(), @listed(), @placed())
  slots = (@runs(true) + @runs(false)).map(run => {
    pattern = read_off(cells, run)
    OpenSlot {
      run,
      pattern,
      words: listed.filter(word => fits(word, pattern) and not placed.has(word)),
    }
  })

  slots.filter(slot => slot.pattern.has('.')).sorted_by(slot => (slot.run[0], not slot.is_across()))
}

// Whether the word puts, in an empty cell of the other slot, a letter that none of its words has.
fn OpenSlot.clashes(self, word: Str, other: OpenSlot) -> Bool {
  for at, place in @run {
    other_at = other.run.find(place) else continue
    if @pattern[at] == '.' and not other.words.any(each => each[other_at] == word[at]) {
      return true
    }
  }

  false
}

// Returns the open slots as they are when the rounds stop, and how many rounds removed something.
pub fn Puzzle.after_rounds(self) -> (List<OpenSlot>, Int) {
  var slots = @open_slots(), rounds = 0
  while not slots.any(slot => slot.words.is_empty()) {
    after = slots.map(slot => {
      others = slots.filter(other => other.run != slot.run)
      OpenSlot {
        ..slot,
        words: slot.words.filter(word => not others.any(other => slot.clashes(word, other))),
      }
    })

    if after == slots { break }
    slots = after
    rounds += 1
  }

  (slots, rounds)
}

// Returns the selected slot's surviving words, best first.
pub fn Puzzle.surviving_choices(self, slots: [OpenSlot]) -> List<Choice> {
  if slots.any(slot => slot.words.is_empty()) { return [] }
  own = slots.first_where(slot => slot.run == @slot()) else return []
  @ranked(own.words, (run, word) => slots.any(slot => slot.run == run and slot.words.has(word)))
}
