// Decides which paragraphs of a story's drafts are stranded. It uses no ports.
import codec
import sha256
import unicode

// Bytes and not text, so that a story in any encoding is compared exactly.
pub type Paragraph = List<u8>

// Blank lines separate paragraphs. White space at the end of a line, such as a CR, is dropped.
pub fn split(text: [u8]) -> List<Paragraph> {
  var paragraphs = List<Paragraph>(), follows_blank = true
  for whole_line in text.split('\n') {
    line = whole_line.trim_end()
    if not line.is_empty() {
      if follows_blank { paragraphs.push([]) }
      edit paragraph = paragraphs[paragraphs.size - 1]
      if not follows_blank { paragraph.push('\n') }
      paragraph.extend(line)
    }

    follows_blank = line.is_empty()
  }

  paragraphs
}

// An editor may leave a byte-order mark in a file that has nothing else.
pub fn is_blank(text: [u8]) -> Bool {
  if text.trim().is_empty() { return true }
  text.utf8() is some(decoded) and unicode.trim(decoded.trim_prefix("\u{feff}")).is_empty()
}

pub fn without(paragraphs: [Paragraph], others: [Paragraph]) -> List<Paragraph> {
  left_out = Set.of(others)
  paragraphs.filter(paragraph => not left_out.has(paragraph))
}

// A name that depends only on the text, so it can't come to mean a paragraph that arrives later.
pub fn label(paragraph: Paragraph) -> Text { codec.hex(sha256.sha256(paragraph)[..5]) }

// Goes through a story's turns from the latest to the first. A paragraph is safe if it's been in
// the story at some time since its turn, or is on its way there in the present holder's draft.
pub type Sieve { pub readonly safe: Set<Paragraph> }

pub fn Sieve.new(story: [Paragraph], holders_draft: [Paragraph]) -> Sieve {
  claim every paragraph: Paragraph {
    result.safe.has(paragraph) == (story.has(paragraph) or holders_draft.has(paragraph))
  }

  var safe = Set.of(story)
  safe.extend(holders_draft)
  Sieve { safe }
}

// Returns the stranded ones among those that a turn has `written`. `base` is the story as that turn
// left it, and `reviewed` has those that the desk has dismissed.
pub fn Sieve.sift(
  edit self,
  base: [Paragraph],
  written: [Paragraph],
  reviewed: [Paragraph],
) -> List<Paragraph> {
  // Nothing becomes safe except by having been in the story.
  claim every paragraph: Paragraph {
    @safe.has(paragraph) == ((old @safe).has(paragraph) or base.has(paragraph))
  }

  // No paragraph slips away unseen.
  claim every paragraph in written {
    result.has(paragraph) or @safe.has(paragraph) or reviewed.has(paragraph)
  }

  claim every paragraph in result {
    written.has(paragraph) and not @safe.has(paragraph) and not reviewed.has(paragraph)
  }

  @safe.extend(base)
  dismissed = Set.of(reviewed)
  written.filter(paragraph => not @safe.has(paragraph) and not dismissed.has(paragraph))
}
