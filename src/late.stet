// Keeps what a former holder writes or types, since her editor may lose it again, as at vim's :e!.
import ./draft { Draft }
import ./paragraphs { Paragraph, split_keeping_bom, without }
import ./review
import ./roster { Millis }
import ./typing

const look_every: Millis = 1000

// The promise is 10 seconds, and vim's snapshot and the look each take up to one. What's gone
// sooner than this is likely to be a slip, or a paragraph in the middle of being reworded.
const settling_time: Millis = 5000

pub type Late {
  given: List<Paragraph>,  // These are in the story, or belong to an earlier turn.
  next_look: Int = 0,
  texts: List<List<u8>> = [],  // The draft at the last look, and its paragraphs that aren't given.
  present: List<Paragraph> = [],
  first_seen: Map<Paragraph, Millis> = Map(),
  kept: List<Paragraph> = [],
  stored: List<Paragraph> = [],
}

// `current` is the story's text.
pub fn Late.new(draft: Draft, current: [u8]) -> Late {
  Late { given: split_keeping_bom(draft.base(current)) + draft.carried() }
}

pub fn Late.watch(edit self, draft: Draft, now: Millis) {
  if now < @next_look { return }
  @next_look = now + look_every

  texts = typing.present_texts(draft)
  if texts != @texts {
    @see(without(texts.flat_map(text => split_keeping_bom(text)), @given), now)
    @texts = texts
  }

  @keep_settled(now)
  if @kept != @stored {
    review.keep_late(draft, @kept)
    @stored = @kept
  }
}

// A kept paragraph that has just been lengthened gives way to its longer form, so that the desk
// isn't left with a piece of it for each pause.
fn Late.see(edit self, take present: List<Paragraph>, now: Millis) {
  new = present.filter(paragraph => not @first_seen.has(paragraph)).sorted()
  gone = Set.of(without(@present, present))
  @kept = @kept.map(was => if gone.has(was) { longer_form(was, new) } else { copy was })
  for paragraph in new { @first_seen[paragraph] = now }
  @present = present
}

// Returns the paragraph itself if none of the `sorted` ones begins with it.
fn longer_form(paragraph: Paragraph, sorted: [Paragraph]) -> Paragraph {
  claim result.starts_with(paragraph)

  next = sorted.get(sorted.partition_point(other => other < paragraph))
  if next is some(longer) and longer.starts_with(paragraph) { longer } else { paragraph }
}

fn Late.keep_settled(edit self, now: Millis) {
  var known = Set.of(@kept)
  for paragraph in @present {
    if now - @first_seen[paragraph] >= settling_time and known.add(paragraph) {
      @kept.push(paragraph)
    }
  }
}
