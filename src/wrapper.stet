// One editing session, from its request to the end of its turn.
import sockets
import tasks
import ./draft { Draft }
import ./editor { Editor }
import ./ledger { Ledger }
import ./messages { say }
import ./roster { Colleague, Ending, Holder, Millis, Rank }
import ./session { Session }
import ./story { Story }
import ./takeover

// How often a session looks at the others. The kernel has no event for a lock that's let go.
const tick = 100ms

pub data Options { desk_path: Text, name: Text, rank: Rank, deadline: Millis }

pub table Outcome | exit_code: u8 {
  done            | 0
  not_saved       | 1
  turn_over       | 3
}

type Wrapper { story: Story, options: Options, session: Session, ledger: Ledger }

pub fn run(story: Story, options: Options) -> Outcome {
  story.prepare()
  var wrapper = Wrapper {
    story,
    options,
    session: Session.begin(story),
    ledger: Ledger.load(story),
  }

  holder = wrapper.wait_for_turn() else {
    say("your turn at {story.name} came and went while this session was suspended")
    return :turn_over
  }

  current = story.text()
  draft = Draft.create(story, holder, current, current)
  say("you have {story.name}, as turn {holder.turn}")

  // Ctrl-C and Ctrl-\ are the editor's. Any other signal may end this process as a crash would.
  exit = sockets.ignore_signals([:int, :quit], () => wrapper.run_editor(draft))
  wrapper.finish(draft, exit)
}

// Returns none if the turn was over before this process saw it.
fn Wrapper.wait_for_turn(edit self) -> Holder? {
  who = Colleague { session: @session.id, name: @options.name, rank: @options.rank }
  deadline = @options.deadline
  @ledger.change(@story, (edit roster) => roster.file_request(who, deadline, takeover.now()))

  var last_status = ""
  loop {
    takeover.advance(@story, edit @ledger)
    if @ledger.roster.holder() is some(holder) and holder.who == who { return holder }
    place = try @ledger.roster.place_of(who.session)
    if @ledger.roster.holder() is some(holder) {
      status = "{holder.who.name} has {@story.name}, and you are number {place + 1} in line"
      if status != last_status { say(status) }
      last_status = status
    }

    _ = tasks.sleep(tick)
  }
}

fn Wrapper.run_editor(edit self, draft: Draft) -> editor.Exit {
  running = Editor.start(@options.desk_path, draft)
  loop {
    if running.wait(tick) is some(exit) { return exit }
  }
}

fn Wrapper.finish(edit self, draft: Draft, exit: editor.Exit) -> Outcome {
  if exit is not :accepted {
    @leave(if exit is :rejected { :discarded } else { :vanished })
    say("the editor failed or gave up, so the draft wasn't saved")
    return :not_saved
  }

  saved = draft.save(edit @ledger)
  @leave(:finished)
  match saved {
    :saved => {
      say("saved {@story.name}")
      :done
    }
    :turn_over => {
      say("not saved: {@story.name} has been handed over")
      :turn_over
    }
    :story_changed => {
      say("not saved: something other than handover has changed {@story.name}")
      :not_saved
    }
  }
}

// If the fence doesn't go up here, the next grant sees to it.
fn Wrapper.leave(edit self, ending: Ending) {
  id = @session.id
  @ledger.change(@story, (edit roster) => roster.release(id, ending))
  _ = session.fence(@story, id)
}
