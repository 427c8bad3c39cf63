// Finds the stranded paragraphs of a story. They're worked out from the drafts at each look, so
// they include what a former holder writes later, and no crash can leave them unrecorded.
import ./draft { Draft }
import ./paragraphs { Paragraph, Sieve, split }
import ./roster { Roster, Turn }
import ./story { Story }

pub data Stranded { turn: Turn, author: Text, paragraph: Paragraph }

// `found` is in order of turn, and has a paragraph once for each copy of it. `problems` has a
// message for each turn that couldn't be read.
pub data Findings { found: List<Stranded>, problems: List<Text> }

pub fn find(story: Story, roster: Roster) -> Findings {
  current = story.text()
  var sieve = Sieve.new(split(current), split(holders_draft(story, roster)))
  var findings = Findings { found: [], problems: [] }
  for turn in reverse 1..=roster.last_turn() {
    findings.found.append(sift(Draft.of(story, turn), current, edit sieve) catch e {
      findings.problems.push("turn {turn}: {e}")
      continue
    })
  }

  findings.found.sort_by(stranded => stranded.turn)
  findings
}

// If it can't be read, more paragraphs count as stranded, and `find` reports it with its turn.
fn holders_draft(story: Story, roster: Roster) -> List<u8> {
  holder = roster.holder() else return []
  (Draft.of(story, holder.turn).text() else []) catch _ { [] }
}

fn sift(draft: Draft, current: [u8], edit sieve: Sieve) -> List<Stranded> {
  author = draft.author() else return []  // No editor was started in this turn.
  written = draft.versions().flat_map(text => split(text))
  sieve.sift(split(draft.base(current)), written, []).map(paragraph => {
    Stranded { turn: draft.turn, author: author.name, paragraph }
  })
}
