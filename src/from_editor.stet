// The commands that a holder runs from inside the editor, as with vim's `:!handover save`.
import error
import io
import ./carry
import ./draft { Draft }
import ./ledger { Ledger }
import ./messages { say }
import ./outcome { Outcome, report_deletion, report_save, unless_deleted }
import ./roster { Roster, SessionId, Turn }
import ./session
import ./story { Story, StoryName }

data Caller { story: StoryName, turn: Turn, session: SessionId? }

// Reads the variables that the wrapper gave the editor.
fn read_caller() -> Caller? {
  story = try StoryName.of("{try Env.get("HANDOVER_STORY")}")
  turn = try Turn.of(try (try Env.get("HANDOVER_TURN")).to_int())
  given = Env.get("HANDOVER_SESSION") else return Caller { story, turn, session: none }
  Caller { story, turn, session: try SessionId.of("{given}") }
}

// Runs a command on the draft that the calling editor was started for.
pub fn on_own_draft<E>(desk: io.Folder, command: fn(Story, Draft) -> Outcome fails E) -> Outcome {
  caller =
    read_caller() else fail error.other("run this from an editor that `handover edit` started")

  story = Story.open(desk, caller.story) else return report_deletion(caller.story)
  unless_deleted(story, () => {
    // After a deletion, the turn's number may be someone else's.
    if Draft.open(story, caller.turn) is some(draft) and draft.editors_session() == caller.session {
      command(story, draft)
    } else {
      report_deletion(story.name)
    }
  })
}

pub fn save(story: Story, draft: Draft) -> Outcome {
  var ledger = Ledger.load(story)
  report_save(story, draft.save(edit ledger))
}

pub fn yield_story(story: Story, draft: Draft) -> Outcome {
  // An editor can only yield the turn that it was started for.
  claim before Roster.release(_, id, _) { Roster.session_with(turn: draft.turn) returned some(id) }
  claim if succeeds and result is :done { carry.hand_over called }

  var ledger = Ledger.load(story)
  id = copy ledger.roster.session_with(draft.turn) else {
    say("{story.name} has been handed over already")
    return :turn_over
  }

  ledger.change(story, (edit roster) => roster.release(id, :yielded))
  carry.hand_over(draft)
  _ = session.fence(story, id)  // If this is put off, the next grant sees to it.
  if story.is_deleted() { return report_deletion(story.name) }
  say("you have yielded {story.name}, and your draft goes with it")
  :done
}
