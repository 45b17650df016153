import system { FakeDisk }

with Fs, Disk, FileInfo, FileControl = FakeDisk.new()

test "a file is read the same way, whatever the size of its pieces" {
  text = "\u{feff}" + "sol\r\nS.O.S.\n\n3D\n\u{feff}mar\n# céu\nà toa\n".repeat(20) + "avó"
  Fs.files["words.txt"] = copy text.bytes
  list = read_list("words.txt", each(1, 7, 100, 100_000))
  expect list == word_list.parse(text)
  expect list.unusable[..4] == [4, 5, 11, 12]
}

test "a file is refused if any piece isn't UTF-8" {
  Fs.files["words.txt"] = concat(["sol\n".repeat(100), [0xe9], "\nmar\n"])
  expect read_list("words.txt", 10) fails io.Error { reason: :not_utf8, .. }
}
