import system { FakeDisk }

with Fs, Disk, FileInfo, FileControl = FakeDisk.new()

test "a file is read the same way, whatever the size of its pieces" {
  text = "\u{feff}" + "sol\r\nS.O.S.\n\n3D\n\u{feff}mar\n# céu\nà toa\n".repeat(20) + "avó"
  Fs.files["words.txt"] = copy text.bytes
  list = read_list("words.txt", each(1, 7, 100, 100_000))
  expect list == word_list.parse(text)
  expect list.unusable[..4] == [4, 11, 18, 25]
}

test "a file is refused if any piece isn't UTF-8" {
  Fs.files["words.txt"] = concat(["sol\n".repeat(100), [0xe9], "\nmar\n"])
  expect read_list("words.txt", 10) fails io.Error { reason: :not_utf8, .. }
}

type Entry = word | accented | padded | comment | blank | scored

table text_of(entry: Entry) -> Str {
  :word     => "sol"
  :accented => "avo\u{301}"
  :padded   => " à toa\t"
  :comment  => "# céu"
  :blank    => ""
  :scored   => "mar;12"
}

type Marks = Int where 0 <= it <= 3

// Any line may have been the first of a file, or have come after some empty files.
data SavedLine { marks: Marks, entry: Entry, has_cr: Bool }

test "byte-order marks at the starts of lines change nothing that's read" (lines: List<SavedLine>) {
  texts = lines.map(line => text_of(line.entry) + if line.has_cr { "\r\n" } else { "\n" })
  marked = List.filled_by(lines.size, k => "\u{feff}".repeat(lines[k].marks) + texts[k])
  Fs.files["words.txt"] = copy marked.join("").bytes
  expect read_list("words.txt", each(1, 100_000)) == word_list.parse(texts.join(""))
}
