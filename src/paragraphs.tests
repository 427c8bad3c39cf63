fn texts(paragraphs: [Paragraph]) -> List<Text> {
  paragraphs.map(paragraph => paragraph.utf8_lossy())
}

expect split_keeping_bom("").is_empty() and split_keeping_bom("\n \r\n").is_empty()
expect texts(split_keeping_bom("\na\n b\n \n\nc")) == ["a\n b", "c"]
expect split_keeping_bom("a\r\nb\r\n\r\nc\r\n") == split_keeping_bom("a\nb\n\nc")

test "splitting loses nothing but white space" (text: List<u8>) {
  kept =
    split_keeping_bom(text).flat_map(paragraph => paragraph.filter(byte => not byte.is_space()))
  expect kept == text.filter(byte => not byte.is_space())
}

test "paragraphs that are joined by blank lines split back into themselves" (text: List<u8>) {
  expect split_keeping_bom(split_keeping_bom(text).join("\n\n")) == split_keeping_bom(text)
}
