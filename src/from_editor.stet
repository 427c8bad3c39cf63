// The commands that a holder runs from inside the editor, as with vim's `:!handover save`.
import error
import io
import unix { Terminal }
import ./carry
import ./draft { Draft }
import ./inbox
import ./ledger { Ledger }
import ./messages { say }
import ./outcome { Outcome, report_deletion, report_save, unless_deleted }
import ./roster { Roster, SessionId, Turn }
import ./saving
import ./session
import ./story { Story, StoryName }
import ./takeover

data Caller { story: StoryName, turn: Turn, session: SessionId? }

// Reads the variables that the wrapper gave the editor.
fn read_caller() -> Caller? {
  story = try StoryName.of("{try Env.get("HANDOVER_STORY")}")
  turn = try Turn.of(try (try Env.get("HANDOVER_TURN")).to_int())
  given = Env.get("HANDOVER_SESSION") else return Caller { story, turn, session: none }
  Caller { story, turn, session: try SessionId.of("{given}") }
}

// Runs a command on the draft that the calling editor was started for.
pub fn on_own_draft<E>(desk: io.Folder, command: fn(Story, Draft) -> Outcome fails E) -> Outcome {
  caller =
    read_caller() else fail error.other("run this from an editor that `handover edit` started")

  story = Story.open(desk, caller.story) else return report_deletion(caller.story)
  unless_deleted(story, () => {
    // After a deletion, the turn's number may be someone else's.
    if Draft.open(story, caller.turn) is some(draft) and draft.editors_session() == caller.session {
      outcome = command(story, draft)

      // If this ran in the background, it has printed on vim's screen, which has to be redrawn.
      if Terminal.is_terminal(:error) {
        inbox.mark_printed(draft) catch _ {}
      }

      outcome
    } else {
      report_deletion(story.name)
    }
  })
}

pub fn save(story: Story, draft: Draft) -> Outcome {
  var ledger = Ledger.load(story)
  report_save(story, saving.save(draft, edit ledger))
}

pub fn hold(story: Story, draft: Draft, length: Duration) -> Outcome {
  // An editor can only put its own turn on hold, and for as long as it was asked to.
  claim before Roster.hold(_, id, millis, _) {
    Roster.session_with(turn: draft.turn) returned some(id) and millis == length.ms()
  }

  var ledger = Ledger.load(story)
  id = copy ledger.roster.session_with(draft.turn) else return report_turn_over(story)

  // The ledger only shows that a wrapper was killed once another session has noticed.
  if not session.is_alive(story, id) { return report_turn_over(story) }
  ledger.change(story, (edit roster) => roster.hold(id, length.ms(), takeover.now()))
  if story.is_deleted() or not ledger.roster.is_held_by(id) { return report_turn_over(story) }
  say("your hold on {story.name} lasts {length}, and routine requests wait while you work")
  :done
}

fn report_turn_over(story: Story) -> Outcome {
  if story.is_deleted() { return report_deletion(story.name) }
  say("no hold: your turn at {story.name} is over")
  :turn_over
}

pub fn yield_story(story: Story, draft: Draft) -> Outcome {
  // An editor can only yield the turn that it was started for.
  claim before Roster.release(_, id, _) { Roster.session_with(turn: draft.turn) returned some(id) }
  claim if succeeds and result is :done { carry.hand_over called }

  var ledger = Ledger.load(story)
  id = copy ledger.roster.session_with(draft.turn) else {
    say("{story.name} has been handed over already")
    return :turn_over
  }

  ledger.change(story, (edit roster) => roster.release(id, :yielded))
  if carry.hand_over(draft) is some(warning) { say(warning) }
  _ = session.fence(story, id)  // If this is put off, the next grant sees to it.
  if story.is_deleted() { return report_deletion(story.name) }
  say("you have yielded {story.name}, and your draft goes with it")
  :done
}
