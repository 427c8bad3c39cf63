// Takes paragraphs out of a text and puts in another text's, leaving the other bytes as they are.
import ./paragraphs { after_bom }

// `lines` has each paragraph's own bytes, with its last line ending. `gaps` has the blank lines
// before each, and then those after the last. A byte-order mark belongs to the text, so the
// paragraphs are those of `split_skipping_bom`.
pub type Layout { mark: [u8], lines: List<[u8]>, gaps: List<[u8]> }

pub fn Layout.of(whole: [u8]) -> Layout {
  text = after_bom(whole)
  var lines = List<[u8]>(), gaps = List<[u8]>(), start = 0, at = 0
  while at < text.size {
    end = min(at + text[at..].find_or_end('\n') + 1, text.size)
    is_in_gap = gaps.size == lines.size
    if text[at..end].trim_end().is_empty() != is_in_gap {
      if is_in_gap { gaps.push(text[start..at]) } else { lines.push(text[start..at]) }
      start = at
    }

    at = end
  }

  if gaps.size > lines.size {
    lines.push(text[start..])
    start = text.size
  }

  gaps.push(text[start..])
  Layout { mark: whole[..whole.size - text.size], lines, gaps }
}

// The other text's paragraph number `source` goes before this one's number `before`.
pub data Addition { source: Int, before: Int }

// `added` is in order.
pub data Plan { removed: Set<Int>, added: List<Addition> }

pub fn Layout.apply(self, plan: Plan, other: Layout) -> List<u8> {
  blank = @line_ending() else other.line_ending() else "\n"
  var pieces = List<[u8]>(), from = 0, done = 0

  // Each round deals with a paragraph that stays, or the end, and whatever changes before it.
  for to in 0..=@lines.size {
    if plan.removed.has(to) { continue }
    (is_start, is_end) = (from == 0, to == @lines.size)
    added = plan.added[done..plan.added.partition_point(addition => addition.before <= to)]
    if added.first() is some(first) {
      // If nothing is removed there's one gap for two sides. It goes where the other text has it.
      comes_first = not is_end and (is_start or other.gaps[first.source] == @gaps[to])
      pieces.push(
        if from < to or comes_first { @gaps[from] } else if is_start { [] } else { blank }
      )
      for at, addition in added {
        if at > 0 { pieces.push(other.gaps[addition.source]) }
        pieces.push(other.lines[addition.source])
      }

      pieces.push(if from == to and comes_first { blank } else { @gaps[to] })
    } else {
      pieces.push(@gaps[if is_end { to } else { from }])
    }

    if not is_end { pieces.push(@lines[to]) }
    from = to + 1
    done += added.size
  }

  join_lines(@mark, pieces, blank)
}

// Returns the first one.
fn Layout.line_ending(self) -> Str? {
  first = try @lines.first()
  if first[..try first.find('\n')].ends_with("\r") { "\r\n" } else { "\n" }
}

// A text's last line may have no ending, and needs one if anything now follows it.
fn join_lines(mark: [u8], pieces: [[u8]], ending: Str) -> List<u8> {
  var text = copy mark
  for piece in pieces.filter(piece => not piece.is_empty()) {
    if text.size > mark.size and not text.ends_with("\n") { text.extend(ending) }
    text.extend(piece)
  }

  text
}
