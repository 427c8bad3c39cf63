fn texts(paragraphs: [Paragraph]) -> List<Text> {
  paragraphs.map(paragraph => paragraph.utf8_lossy())
}

expect split("").is_empty() and split("\n \r\n").is_empty()
expect texts(split("\na\n b\n \n\nc")) == ["a\n b", "c"]
expect split("a\r\nb\r\n\r\nc\r\n") == split("a\nb\n\nc")

test "splitting loses nothing but white space" (text: List<u8>) {
  kept = split(text).flat_map(paragraph => paragraph.filter(byte => not byte.is_space()))
  expect kept == text.filter(byte => not byte.is_space())
}

test "paragraphs that are joined by blank lines split back into themselves" (text: List<u8>) {
  expect split(split(text).join("\n\n")) == split(text)
}

test "a paragraph that a later turn saved isn't stranded, even if it has been cut since" {
  var sieve = Sieve.new(split("lead"), [])
  expect sieve.sift(split("lead\n\ncarried"), [], []).is_empty()
  expect texts(sieve.sift(split("lead"), split("lead\n\ncarried\n\nlate"), [])) == ["late"]
}

test "a paragraph that was only in an earlier version is stranded when it's written again" {
  var sieve = Sieve.new(split("lead"), [])
  expect texts(sieve.sift(split("lead"), split("lead\n\nagain"), [])) == ["again"]
  expect sieve.sift(split("lead\n\nagain"), split("lead\n\nagain"), []).is_empty()
}
