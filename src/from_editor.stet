// The commands that a holder runs from inside the editor, as with vim's `:!handover save`.
import error
import ./carry
import ./draft { Draft }
import ./ledger { Ledger }
import ./messages { say }
import ./outcome { Outcome }
import ./roster { Roster, Turn }
import ./session
import ./story { Story, StoryName }

pub data Caller { story: StoryName, turn: Turn }

// Reads the variables that the wrapper gave the editor.
pub fn caller() -> Caller {
  read_caller() else fail error.other("run this from an editor that `handover edit` started")
}

fn read_caller() -> Caller? {
  story = try StoryName.of("{try Env.get("HANDOVER_STORY")}")
  turn = try Turn.of(try (try Env.get("HANDOVER_TURN")).to_int())
  Caller { story, turn }
}

pub fn save(story: Story, turn: Turn) -> Outcome {
  var ledger = Ledger.load(story)
  outcome.report_save(story.name, Draft.of(story, turn).save(edit ledger))
}

pub fn yield_story(story: Story, turn: Turn) -> Outcome {
  // An editor can only yield the turn that it was started for.
  claim before Roster.release(_, id, _) { Roster.session_with(turn: turn) returned some(id) }
  claim if succeeds and result is :done { carry.hand_over called }

  var ledger = Ledger.load(story)
  id = copy ledger.roster.session_with(turn) else {
    say("{story.name} has been handed over already")
    return :turn_over
  }

  ledger.change(story, (edit roster) => roster.release(id, :yielded))
  carry.hand_over(Draft.of(story, turn))
  _ = session.fence(story, id)  // If this is put off, the next grant sees to it.
  say("you have yielded {story.name}, and your draft goes with it")
  :done
}
