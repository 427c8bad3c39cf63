// Reads the story as each turn left it, which is all that's known of what was published.
import error
import ./draft { Draft }
import ./paragraphs { Paragraph, split_skipping_bom }
import ./roster { Parked, Roster, Turn }
import ./saving
import ./story { Story }

// Goes back through some turns, from the latest.
pub type Versions {
  story: read Story,
  current: [u8],  // The story's text now.
  pub readonly after: Int,
  pub readonly turn: Int,  // The turns from this one on have been tried.
  pub readonly last_text: List<u8>? = none,
}

// Neither of those two turns is included.
pub fn Versions.between(story: Story, after: Int, before: Int, current: [u8]) -> Versions {
  Versions { story, current, after, turn: before }
}

// Returns the paragraphs of the next version that differs from the last. If a turn can't be read it
// fails, and a caller that can do without that turn may call it again.
pub fn Versions.next(edit self) -> List<Paragraph>? {
  // No turn is passed over, and none is read that wasn't asked for.
  claim @after == old @after and @turn <= old @turn
  claim if succeeds {
    every turn in @turn..old @turn { left_by(turn: turn) returned _ }
  }

  claim if succeeds and result is none { @turn <= @after + 1 }
  claim every left_by(_, turn, _) returned _ { @after < turn and @turn <= turn < old @turn }

  // A failure is that of the last turn that was tried.
  claim if fails {
    any left_by(_, turn, _) failed _ { turn == @turn }
      and every turn in @turn + 1..old @turn { left_by(turn: turn) returned _ }
  }

  // A version is what that turn left, and any that was passed over is the same as the last one.
  claim if succeeds and result is some(version) {
    any left_by(_, turn, _) returned some(text) {
      turn == @turn and @last_text == text and version == split_skipping_bom(text)
    }
  } else {
    @last_text == old @last_text
  }

  claim every left_by(_, turn, _) returned text {
    text is none or text == old @last_text or (turn == @turn and text == @last_text)
  }

  while @turn - 1 > @after {
    @turn -= 1
    text = left_by(@story, @turn, @current) else continue
    if @last_text == text { continue }
    version = split_skipping_bom(text)
    @last_text = text
    return version
  }

  none
}

// Returns none if no editor was started in that turn, which then left the story as it found it.
fn left_by(story: Story, turn: Turn, current: [u8]) -> List<u8>? {
  Draft.open(story, turn)?.base(current)
}

// Makes sure that what the last turn before `turn` published is on record, even if its save was
// stopped halfway.
pub fn settle_before(story: Story, roster: Roster, turn: Turn, current: [u8]) {
  for earlier in reverse roster.first_turn()..turn {
    if Draft.open(story, earlier) is some(draft) { return saving.settle_save(draft, current) }
  }
}

// Fails if a turn has been deleted that opened a draft after this one was parked, since there's no
// telling what it published or corrected.
pub fn check_none_deleted(story: Story, roster: Roster, parked: Parked) {
  before = parked.opened_before else return
  var missing = roster.opened - before
  for turn in parked.by..roster.last_turn() {
    if Draft.open(story, turn) is not none { missing -= 1 }
  }

  if missing > 0 { fail error.other("a later turn has been deleted") }
}
