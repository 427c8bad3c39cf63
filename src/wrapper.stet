// One editing session, from its request to the end of its turn.
import io
import sockets
import tasks
import ./carry { Carried }
import ./caveats
import ./draft { Draft }
import ./editor { Editor, EditorCommand }
import ./late { Late }
import ./ledger { Ledger }
import ./leftovers
import ./messages { say }
import ./opening { Opening }
import ./outcome { Outcome, deletion_notice, report_deletion, report_save, unless_deleted }
import ./parking
import ./permissions { Umask }
import ./presence
import ./repeats
import ./review
import ./roster { Colleague, Ending, Holder, Millis, Rank, Request, Roster }
import ./saving { SaveResult }
import ./sealing
import ./session { Session }
import ./story { Story }
import ./takeover

// How often a session looks at the others. The kernel has no event for a lock that's let go.
const tick = 100ms

pub data Options {
  desk_path: Text,
  name: Text,
  rank: Rank,
  deadline: Millis,
  idle: Duration,
  from_saved: Bool,
  editor: EditorCommand,
  own_umask: Umask,
}

type Wrapper {
  story: read Story,
  options: Options,
  session: Session,
  ledger: Ledger,
  // What the user was told as the draft opened, if there was more to tell than whose turn it is.
  opening_messages: List<Text> = [],
  stage: Stage = :holding,
  // The warnings given since the editor started. This only keeps each from being given twice.
  warned_of: Set<Warning> = Set(),
  late: Late? = none,  // This is set up after a handover, as soon as the turn can be read.
}

// What has become of the turn, as far as the wrapper has noticed. The editor stays open throughout,
// since it may have text that it hasn't written.
type Stage =
  | holding      // The wrapper answers requests.
  | handed_over  // It keeps late text for the desk.
  | deleted      // The hidden folder is gone, so it only waits for the editor.

type Warning = request(ticket: Int) | cannot_answer | cannot_keep_late_text

pub fn run(story: Story, options: Options) -> Outcome {
  // The request has the rank and the deadline that its user gave.
  claim before Roster.file_request(_, who, deadline, _) {
    who.rank == options.rank and deadline == options.deadline
  }

  // A session keeps to the hidden folder that it began in.
  claim Story.open never called and Story.prepare never called

  unless_deleted(story, () => {
    var wrapper = Wrapper {
      story,
      options,
      session: Session.begin(story),
      ledger: Ledger.load(story),
    }

    // Nothing that this needs goes missing, except while a deletion is under way.
    holder = (wrapper.wait_for_turn() catch io.Error { reason: :missing, .. } {
      return report_deletion(story.name)
    }) else return wrapper.missed_turn()

    draft = wrapper.open_draft(story, holder) else return wrapper.missed_turn()
    wrapper.work_on(draft) catch e {
      if story.is_deleted() { fail e }
      say("{e}")
      say("your draft is in {story.desk.name_of(draft.file_from_desk())}")
      :failed
    }
  })
}

fn Wrapper.missed_turn(self) -> Outcome {
  if @story.is_deleted() { return report_deletion(@story.name) }
  say("your turn at {@story.name} ended before this session could open it")
  :turn_over
}

// Returns none if the turn was over before this process saw it.
fn Wrapper.wait_for_turn(edit self) -> Holder? {
  claim if succeeds and result is some(holder) { holder.who.session == @session.id }
  claim before Roster.file_request { leftovers.forget_deleted_turns returned _ }

  who = Colleague { session: @session.id, name: @options.name, rank: @options.rank }
  deadline = @options.deadline
  leftovers.forget_deleted_turns(@story, edit @ledger)
  @ledger.change(@story, (edit roster) => roster.file_request(who, deadline, takeover.now()))

  var last_status = "", last_hold_end: Millis? = none
  loop {
    takeover.advance(@story, edit @ledger)
    if @ledger.roster.holder() is some(holder) and holder.who == who { return holder }
    place = try @ledger.roster.place_of(who.session)
    if @ledger.roster.holder() is some(holder) {
      has_answered = @ledger.roster.queue[place].moment_asked is not none
      plea = if has_answered { " and asks for a moment" } else { "" }
      status = "{holder.who.name} has {@story.name}{plea}, and you are number {place + 1} in line"
      if status != last_status { say(status) }
      last_status = status

      now = takeover.now()
      if who.rank is :routine
          and holder.hold_at(now) is some(hold)
          and hold.until != last_hold_end {
        say("{holder.who.name} has a hold on {@story.name}, with {seconds(hold.until - now)} left")
        last_hold_end = hold.until
      }
    }

    _ = tasks.sleep(tick)
  }
}

// Returns none if the turn ended meanwhile. The draft borrows `story`, and not the wrapper, which
// goes on changing.
fn Wrapper.open_draft(edit self, story: Story, holder: Holder) -> Draft? {
  from story

  claim before Roster.answer(_, id, is_here, _) { id == holder.who.session and is_here }

  // The draft to carry is looked up while this turn lasts, and it's what the new draft starts as,
  // with any parked drafts merged in. An edit of the saved story starts as just that.
  claim before carry.unsaved_draft(_, roster, _) { roster.is_held_by(holder.who.session) }
  claim before Draft.create(_, author, base, text) {
    author == holder
      and last carry.unsaved_draft(roster: seen, current: base) returned carried
      and last Story.text returned base
      and if old @options.from_saved {
        text == base
      } else if seen.parked.is_empty() {
        is_as_carried(text, carried, base)
      } else {
        last parking.resume(carried: carried, current: base) returned opening
          and if opening.resumes.is_empty() {
            is_as_carried(text, carried, base)
          } else {
            opening.text == text
          }
      }
  }

  // The new draft takes the old one's place as soon as it's whole, and no sooner.
  claim before Roster.mark_opened(_, id, _, _) {
    id == holder.who.session and Draft.create returned _
  }

  // A repeat that was left out is on record for the desk by then.
  claim before Roster.mark_opened(_, _, _, resumes) {
    resumes.is_empty() or any parking.resume returned opening {
      repeats.record(left_out: opening.left_out) returned _
    }
  }

  claim if succeeds and result is not none { Roster.mark_opened called }

  // That same entry parks and resumes just the drafts that were stored or merged.
  claim before Roster.mark_opened(_, _, parks, resumes) {
    (any parking.park returned opening { parks == opening.parks and resumes.is_empty() })
      or (any parking.resume returned opening { parks is none and resumes == opening.resumes })
      or (not old @options.from_saved
        and parking.resume never called
        and parks is none
        and resumes.is_empty())
  }

  // Those who are still waiting get their answer first, since opening may outlast a short deadline.
  @ledger.change(story, (edit roster) => roster.answer(holder.who.session, true, takeover.now()))

  // If the turn is over, the draft to carry may by now be a successor's.
  if not @ledger.roster.is_held_by(holder.who.session) { return none }

  current = story.text()
  carried = carry.unsaved_draft(story, @ledger.roster, current)
  opening = if @options.from_saved {
    parking.park(story, @ledger.roster, holder.turn, carried, current)
  } else if @ledger.roster.parked.is_empty() {
    Opening.of(carried)
  } else {
    parking.resume(story, @ledger.roster, carried, current)
  }

  text = opening.text_or(current)
  draft = Draft.create(story, holder, current, text)
  for caveat in opening.caveats { caveats.mark(draft, caveat, text) }
  repeats.record(draft, opening.left_out)

  @ledger.change(story, (edit roster) => {
    roster.mark_opened(holder.who.session, opening.parks, opening.resumes)
  })

  if not @ledger.roster.is_held_by(holder.who.session) { return none }

  // This only matters if that entry is deleted.
  draft.mark_opened() catch _ {}
  @announce_turn(holder, opening.news)
  draft
}

spec fn is_as_carried(text: [u8], carried: Carried, base: [u8]) -> Bool {
  text == if carried is :unsaved(unsaved, _) { unsaved } else { base }
}

fn Wrapper.announce_turn(edit self, holder: Holder, news: [Text]) {
  after = if holder.follows is some(former) {
    ", after {former.name} {former.ending.told}"
  } else {
    ""
  }

  told = ["you have {@story.name}, as turn {holder.turn}{after}"] + news
  for message in told { say(message) }
  if not news.is_empty() { @opening_messages = told }
}

fn Wrapper.work_on(edit self, draft: Draft) -> Outcome {
  as_opened = (draft.stat(), draft.text())

  // Ctrl-C and Ctrl-\ are the editor's. Any other signal may end this process as a crash would.
  exit = sockets.ignore_signals([:int, :quit], () => @run_editor(draft))
  if exit is not :accepted {
    if draft.text() is some(text) { review.keep(draft, text) }
    @leave(if exit is :rejected { :discarded } else { :vanished })
    say("not saved: the editor failed or gave up")
    return :failed
  }

  // Someone who only looks at a carried draft mustn't publish it by quitting.
  is_untouched = (draft.stat(), draft.text()) == as_opened
  saved: SaveResult = if is_untouched { :unchanged } else { saving.save(draft, edit @ledger) }

  // If this can't be recorded, the next holder only gets a warning that isn't needed.
  if saved is not :saved | :being_written {
    sealing.mark_finished(draft) catch _ {}
  }

  @leave(:finished)
  report_save(@story, saved)
}

fn Wrapper.run_editor(edit self, draft: Draft) -> editor.Exit {
  // While the editor has the screen, nothing is printed except by way of it.
  claim never uses Stderr except [Editor.tell]

  _lock = sealing.lock_for_editor(draft)
  running = Editor.start(
    @options.editor, @options.desk_path, @story, draft, @options.own_umask, @opening_messages,
  )
  loop {
    if running.wait(tick) is some(exit) { return exit }

    // A failure mustn't leave this loop, since that would kill the editor and its unwritten text.
    @watch_turn(draft, running) catch e {
      if @warned_of.add(:cannot_answer) {
        running.tell("can't answer requests for {@story.name}: {e}")
      }
    }

    @keep_late_text(draft) catch e {
      if @warned_of.add(:cannot_keep_late_text) {
        running.tell("can't keep what you write for review: {e}")
      }
    }
  }
}

// Takes one look at the turn, and acts on whatever has changed.
fn Wrapper.watch_turn(edit self, draft: Draft, running: Editor) {
  if @stage is :deleted { return }
  if @story.is_deleted() { return @end_after_deletion(running) }
  if @stage is :handed_over { return }

  @answer_requests(draft)
  if @ledger.roster.holder() is some(holder) and holder.who.session == @session.id {
    for request in @ledger.roster.queue {
      if @warned_of.add(:request(request.ticket)) {
        running.tell(describe(request, holder, @story))
      }
    }
  } else {
    @end_after_handover(draft, running)
  }
}

// Yields if the user is away, as far as their hold allows, and otherwise asks for a moment.
fn Wrapper.answer_requests(edit self, draft: Draft) {
  claim before Roster.answer(_, id, is_here, _) {
    id == old @session.id
      and last presence.was_active_within(time: old @options.idle) returned is_here
  }

  @ledger.refresh(@story)
  if @ledger.roster.queue.is_empty() { return }

  id = @session.id
  is_here = presence.was_active_within(@options.idle, draft)
  @ledger.change(@story, (edit roster) => {
    takeover.drop_dead_sessions(@story, edit roster)
    roster.start_deadlines(takeover.now())
    roster.answer(id, is_here, takeover.now())
  })
}

fn Wrapper.end_after_handover(edit self, draft: Draft, running: Editor) {
  @stage = :handed_over
  if carry.hand_over(draft) is some(warning) { running.tell(warning) }
  running.tell("{@story.name} has been handed over. What you write now is only kept for review")

  // From here on, vim keeps what's typed even if it's quit.
  _ = session.fence(@story, @session.id)
}

fn Wrapper.end_after_deletion(edit self, running: Editor) {
  @stage = :deleted
  running.tell(deletion_notice(@story.name))

  // A deletion that stopped partway may have left the session's folder.
  _ = session.fence(@story, @session.id)
}

fn Wrapper.keep_late_text(edit self, draft: Draft) {
  if @stage is not :handed_over { return }
  if @late is none { @late = Late.new(draft, @story.text()) }
  if edit @late is some(late) { late.watch(draft, takeover.now()) }
}

fn describe(request: Request, holder: Holder, story: Story) -> Text {
  asks = "{request.who.name} wants {story.name} ({request.who.rank.name})"
  if holder.who.rank.outranks(request.who.rank) { return "{asks}, and waits while you work" }
  now = takeover.now()
  time_left = seconds(request.due(holder, now) - now)
  "{asks}, and takes it within {time_left}. Write your draft, or finish"
}

fn seconds(millis: Int) -> Text { "{max(millis, 0).ceil_div(1000)}s" }

// If this fails, the next session finds that the lock is gone, and ends the turn itself.
fn Wrapper.leave(edit self, ending: Ending) {
  claim before Roster.release(_, id, _) { id == old @session.id }

  id = @session.id
  {
    @ledger.change(@story, (edit roster) => roster.release(id, ending))
    _ = session.fence(@story, id)
  } catch e {
    if not @story.is_deleted() { say("couldn't record the end of your turn: {e}") }
  }
}
