import ./paragraphs { split_keeping_bom }

const byte_order_mark = "\u{feff}"

// `added` has the place in `text` for each of the other text's paragraphs.
fn edited(text: Str, removed: [Int], other: Str = "", added: [Int] = []) -> Text {
  plan = Plan {
    removed: Set.of(removed),
    added: List.filled_by(added.size, source => Addition { source, before: added[source] }),
  }

  Layout.of(text.bytes).apply(plan, Layout.of(other.bytes)).utf8_lossy()
}

type Bit = letter | space | cr | lf | mark

fn text_of(bits: [Bit]) -> Text {
  bits
    .map(bit => match bit {
      :letter => "a"
      :space => " "
      :cr => "\r"
      :lf => "\n"
      :mark => byte_order_mark
    })
    .join("")
}

test "a text that nothing is done to keeps every byte" (bits: List<Bit>) {
  expect edited(text_of(bits), []) == text_of(bits)
}

test "an added paragraph never runs into another" (bits: List<Bit>, more: List<Bit>, at: u8) {
  (text, other) = (text_of(bits).replace(byte_order_mark, ""), "b{text_of(more)}")
  (had, added) = (split_keeping_bom(text.bytes), split_keeping_bom(other.bytes))
  before = Int(at) % (had.size + 1)
  expect split_keeping_bom(edited(text, [], other, List.filled(added.size, before)).bytes)
    == had[..before] + added + had[before..]
}

test "a replacement keeps the gaps around it, and brings its own bytes" {
  expect edited("\na \n\n\nb\n \nc\n\n", [1], " x\t\r\n\n\n\ny\n", [1, 1])
    == "\na \n\n\n x\t\r\n\n\n\ny\n \nc\n\n"
}

test "a removal takes one gap with it, and never the first or the last" {
  expect edited("\na\n\n\nb\n \nc\n\t\n", [0]) == "\nb\n \nc\n\t\n"
  expect edited("\na\n\n\nb\n \nc\n\t\n", [1]) == "\na\n\n\nc\n\t\n"
  expect edited("\na\n\n\nb\n \nc\n\t\n", [2]) == "\na\n\n\nb\n\t\n"
}

test "a blank line sets off an addition, with the text's line ending" {
  expect edited("a\r\n\r\n\r\nb\r\n", [], "x\r\n", [0]) == "x\r\n\r\na\r\n\r\n\r\nb\r\n"
  expect edited("a\r\n\r\n\r\nb\r\n", [], "x\r\n", [2]) == "a\r\n\r\n\r\nb\r\n\r\nx\r\n"
  expect edited("a\n\n\nb\n", [], "\nx\n", [1]) == "a\n\nx\n\n\nb\n"
  expect edited("a\n\n\nb\n", [], "\n\nx\n", [1]) == "a\n\n\nx\n\nb\n"
}

test "a last line only gets an ending if something follows it" {
  expect edited("a", [], "x\r\n", [1]) == "a\r\n\r\nx\r\n"
  expect edited("a\n", [], "x", [0]) == "x\n\na\n"
  expect edited("a\n", [], "x", [1]) == "a\n\nx"
  expect edited("", [], "x", [0]) == "x"
}

test "a byte-order mark stays at the start" {
  expect edited("\u{feff}a\n", [], "\u{feff}x\n", [0]) == "\u{feff}x\n\na\n"
  expect edited("\u{feff}a\n\nb\n", [0], "\u{feff}x\n", [2]) == "\u{feff}b\n\nx\n"
}
