// Splits a text into paragraphs, and compares and labels them. It uses no ports.
//
// The two ways to split only differ for a text that begins with a byte-order mark (BOM). Don't
// compare one's paragraphs with the other's, since the first paragraphs then won't match.
import codec
import sha256
import unicode

const byte_order_mark = "\u{feff}"

// Bytes and not text, so that a story in any encoding is compared exactly.
pub type Paragraph = List<u8>

// Blank lines separate paragraphs. White space at the end of a line, such as a CR, is dropped.
//
// A mark stays in the first paragraph. The desk's search by words splits this way, and so do the
// labels and records that it has made. So a headline that's no longer first looks new to it.
pub fn split_keeping_bom(text: [u8]) -> List<Paragraph> {
  var paragraphs = List<Paragraph>(), follows_blank = true
  for whole_line in text.split('\n') {
    line = whole_line.trim_end()
    if not line.is_empty() {
      if follows_blank { paragraphs.push([]) }
      edit paragraph = paragraphs[paragraphs.size - 1]
      if not follows_blank { paragraph.push('\n') }
      paragraph.extend(line)
    }

    follows_blank = line.is_empty()
  }

  paragraphs
}

// A mark is in no paragraph. Merging and counting repeats split this way, so that a headline is the
// same paragraph wherever it's moved to.
pub fn split_skipping_bom(text: [u8]) -> List<Paragraph> { split_keeping_bom(after_bom(text)) }

pub fn after_bom(text: [u8]) -> [u8] { text.strip_prefix(byte_order_mark) else text }

// An editor may leave a byte-order mark in a file that has nothing else.
pub fn is_blank(text: [u8]) -> Bool {
  if text.trim().is_empty() { return true }
  text.utf8() is some(decoded) and unicode.trim(decoded.trim_prefix(byte_order_mark)).is_empty()
}

pub fn without(paragraphs: [Paragraph], others: [Paragraph]) -> List<Paragraph> {
  left_out = Set.of(others)
  paragraphs.filter(paragraph => not left_out.has(paragraph))
}

// A name that depends only on the text, so it can't come to mean a paragraph that arrives later.
pub fn label(paragraph: Paragraph) -> Text { codec.hex(sha256.sha256(paragraph)[..5]) }
