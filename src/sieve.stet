// Decides by their words which paragraphs of a story's drafts are stranded. It uses no ports.
import ./paragraphs { Paragraph }

// Goes through a story's turns from the latest to the first. A paragraph is safe if it's been in
// the story at some time since its turn, or is on its way there in the present holder's draft.
pub type Sieve { pub readonly safe: Set<Paragraph> }

pub fn Sieve.new(story: [Paragraph], holders_draft: [Paragraph]) -> Sieve {
  claim every paragraph: Paragraph {
    result.safe.has(paragraph) == (story.has(paragraph) or holders_draft.has(paragraph))
  }

  var safe = Set.of(story)
  safe.extend(holders_draft)
  Sieve { safe }
}

// Returns the stranded ones among those that a turn has `written`. `base` is the story as that turn
// left it, and `reviewed` has those that the desk has dismissed.
pub fn Sieve.sift(
  edit self,
  base: [Paragraph],
  written: [Paragraph],
  reviewed: [Paragraph],
) -> List<Paragraph> {
  // Nothing becomes safe except by having been in the story.
  claim every paragraph: Paragraph {
    @safe.has(paragraph) == ((old @safe).has(paragraph) or base.has(paragraph))
  }

  // No paragraph slips away unseen.
  claim every paragraph in written {
    result.has(paragraph) or @safe.has(paragraph) or reviewed.has(paragraph)
  }

  claim every paragraph in result {
    written.has(paragraph) and not @safe.has(paragraph) and not reviewed.has(paragraph)
  }

  @safe.extend(base)
  dismissed = Set.of(reviewed)
  written.filter(paragraph => not @safe.has(paragraph) and not dismissed.has(paragraph))
}
