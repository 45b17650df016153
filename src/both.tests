// Asks both the server and the plain version in plain/, and expects the same bytes from each.
import ./asking { Cursor, request }
import ./helpers { rows_in, ten_words }
import ./lexicon { Lexicon }
import ./plain/lexicon as plain_lexicon
import ./plain/protocol as plain_protocol
import ./responder { Responder }
import ./word_list

pub data Lists { fast: Lexicon, plain: plain_lexicon.Lexicon }

// These are the texts of the two files.
pub fn Lists.new(words: Str, recent: Str) -> Lists {
  (word_lines, recent_lines) = (word_list.parse(words), word_list.parse(recent))
  var plain = plain_lexicon.Lexicon.new()
  expect word_lines.unusable == plain.add_words(words)
  expect recent_lines.unusable == plain.mark_recent(recent)
  fast = Lexicon.new(word_lines, recent_lines)
  expect fast.word_count() == plain.word_count()
  Lists { fast, plain }
}

// One responder answers all of a test's requests, so what it remembers is tested too.
pub type Both { fast: Responder, plain: read plain_lexicon.Lexicon }

pub fn Both.new(lists: Lists) -> Both {
  Both { fast: Responder.new(lists.fast), plain: lists.plain }
}

// Returns the reply that they agree on, which is empty if there's none.
pub fn Both.reply(edit self, datagram: [u8]) -> Text {
  expected = plain_protocol.respond(@plain, datagram)
  expect @fast.respond(datagram) == (expected is not none)
  if expected is some(text) { expect @fast.reply == text.bytes }
  expected else ""
}

// Each of the requests has to get a reply. The words have spaces between them, and only luz is
// recent.
pub fn ask_in_turn(requests: [Text], words: Str = ten_words) -> List<Text> {
  lines = words.replace(" ", "\n")
  expect word_list.parse(lines).unusable == []
  lists = Lists.new(lines, recent: "luz")
  var both = Both.new(lists)
  replies = requests.map(each => both.reply(each))
  expect not replies.has("")
  replies
}

// The rows have slashes between them.
pub fn ask(rows: Str, more: Str = "", cursor: Cursor = Cursor {}, words: Str = ten_words) -> Text {
  ask_in_turn([request(rows_in(rows), more, cursor)], words)[0]
}
