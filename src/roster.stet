// Who has a story, and who is waiting for it. These are the rules alone, and they use no ports.
import json { Json }

// A session's random name, which is also the name of its folder.
pub type SessionId = Text where it.size > 0 and it.bytes.all(byte => byte is '0'..='9' | 'a'..='f')

// The holders of a story are numbered from 1, and a number is never used again.
pub type Turn = Int where it >= 1

// No ledger comes near this, but a folder's name or a damaged entry might.
pub type TurnCount = Int where 0 <= it < 1 << 53

// A length of time, or a reading of the clock that starts at boot. Any Duration fits.
pub type Millis = Int where 0 <= it < 1 << 53

// The extra time that a holder gets by asking for a moment.
pub const moment: Millis = 30_000

// How long a holder with a hold counts as being there, after the last sign that they are.
const confirmation_lasts: Millis = 10_000

pub type Rank = routine | correction

pub fn Rank.outranks(self, other: Rank) -> Bool { self is :correction and other is :routine }

pub data Colleague { session: SessionId, name: Text, rank: Rank }

pub data Request {
  who: Colleague,
  ticket: Int,  // Tickets are numbered in the order that requests arrive.
  filed: Millis,
  deadline: Millis,              // How long a holder has to answer.
  moment_asked: Millis? = none,  // When the present holder last asked this request for a moment.
  is_new: Bool = false,          // Whether it has yet to go through `start_deadlines`.
}

pub data Holder {
  who: Colleague,
  turn: Turn,
  since: Millis,
  follows: Predecessor?,
  hold: Hold? = none,  // The latest one, which may have run out.
}

// Routine requests wait `until` then. `confirmed` is when the holder was last known to be there.
pub data Hold { until: Millis, confirmed: Millis }

// Returns none unless it's still running.
pub fn Holder.hold_at(self, now: Millis) -> Hold? {
  if @hold is some(hold) and now < hold.until { hold } else { none }
}

pub data Predecessor { name: Text, ending: Ending }

// When the holder's time to answer ends. It starts again for each holder, or a request that had
// waited long would take the story from the one ahead of it at once.
fn Request.answer_by(self, holder: Holder) -> Int { max(@filed, holder.since) + @deadline }

// When this request would end the holder's turn if there were no hold. A moment counts once, except
// that a correction may go on asking a routine edit for more.
fn Request.due_without_hold(self, holder: Holder) -> Int {
  // Nobody loses the story before the deadline, counted from the request and from their own start.
  claim result >= @filed + @deadline and result >= holder.since + @deadline

  // A holder who asks for a moment gets all of it, on top of the deadline.
  claim if @moment_asked is some(asked) {
    result >= max(@filed, holder.since) + @deadline + 30_000
      and (holder.who.rank is :routine or @who.rank is :correction or result >= asked + 30_000)
  }

  // Silence buys no time.
  claim if @moment_asked is none { result <= max(@filed, holder.since) + @deadline }

  // However often a holder asks, only a correction can keep anyone waiting for a second moment.
  claim if holder.who.rank is :routine or @who.rank is :correction {
    result <= max(@filed, holder.since) + @deadline + 30_000
  }

  // Even a correction has to keep asking.
  claim if @moment_asked is some(asked) {
    result <= max(asked, max(@filed, holder.since) + @deadline) + 30_000
  }

  asked = @moment_asked else return @answer_by(holder)
  if holder.who.rank.outranks(@who.rank) {
    max(asked, @answer_by(holder)) + moment
  } else {
    @answer_by(holder) + moment
  }
}

// How long a hold keeps this request waiting, or 0 if none does. A holder who isn't there can't use
// one to keep the story past the deadline and one moment.
fn Request.held_off_until(self, holder: Holder, is_here: Bool) -> Int {
  if @who.rank is :correction { return 0 }
  hold = holder.hold else return 0
  if is_here { hold.until } else { min(hold.until, @answer_by(holder) + moment) }
}

// When this request ends the holder's turn, if the holder stays as they are `now`.
pub fn Request.due(self, holder: Holder, now: Millis) -> Int {
  // A hold never costs its holder any time, and never delays a correction.
  claim result >= @due_without_hold(holder)
  claim if holder.hold is none or @who.rank is :correction { result == @due_without_hold(holder) }

  claim if holder.hold is some(hold) and @who.rank is :routine {
    // Once it has run out, nobody waits for it.
    result <= max(@due_without_hold(holder), hold.until)
      and if now < hold.confirmed + 10_000 {
        result >= hold.until
      } else {
        // A holder who has stopped answering keeps it for just the deadline and one moment.
        result == max(
          @due_without_hold(holder),
          min(hold.until, max(@filed, holder.since) + @deadline + 30_000),
        )
      }
  }

  is_here = holder.hold is some(hold) and now < hold.confirmed + confirmation_lasts
  max(@due_without_hold(holder), @held_off_until(holder, is_here))
}

// How a turn ended. `told` follows the holder's name in a message.
pub table Ending | told: Str {
  finished       | "finished"
  discarded      | "discarded their draft"
  yielded        | "yielded"
  superseded     | "ran out of time"
  vanished       | "was cut off"
}

// The draft that `name` had in `turn`, which turn `by` set aside. It's unchecked if it came with a
// warning. `opened_before` is the roster's count at the time, which an earlier build didn't keep.
pub data Parked {
  turn: Turn,
  name: Text,
  by: Turn,
  is_unchecked: Bool,
  opened_before: TurnCount? = none,
}

pub fn Parked.title(self) -> Text { "{@name}'s draft from turn {@turn}" }

pub type Seat = unused | held(Holder) | released(Holder, Ending)

pub type Roster {
  pub readonly seat: Seat = :unused,
  pub readonly queue: List<Request> = [],  // The first is served next.
  // The turn whose draft the next holder starts from. A holder that was suspended throughout its
  // turn never opened one, so this isn't always the last turn.
  pub readonly draft_to_carry: Turn? = none,
  pub readonly last_ticket: Int = 0,
  pub readonly parked: List<Parked> = [],  // The oldest is first.
  pub readonly opened: TurnCount = 0,      // Goes up with each turn that opens a draft.
  pub readonly forgotten: TurnCount = 0,   // The turns up to this one were lost in a deletion.
}
  claim every request in @queue { request.ticket <= @last_ticket }
  // allow(slow-guard): each request is a running process, so the queue stays short.
  claim every later in 0..@queue.size {
    every earlier in 0..later { goes_before(@queue[earlier], @queue[later]) }
  }
  // Each new holder gets the next number, and nobody comes straight after a holder who is still
  // there.
  claim every method except [forget_turns] {
    if @seat is :held(holder) and not is_same_turn(@seat, old @seat) {
      old @seat is not :held(_) and holder.turn == (old self).last_turn() + 1
    } else {
      @last_turn() == (old self).last_turn()
    }
  }
  // Whoever gets the story was waiting for it, and leaves no one behind who should have gone first.
  claim every method {
    if @seat is :held(holder) and not is_same_turn(@seat, old @seat) {
      any served in old @queue {
        served.who == holder.who and every waiting in @queue { goes_before(served, waiting) }
      }
    }
  }
  // Until it's served or its session dies, a request keeps its ticket and its deadline.
  claim every method except [drop_dead] {
    every was in old @queue {
      @queue.any(request => is_same_request(request, was))
        or (not is_same_turn(@seat, old @seat) and @seat is :held(holder) and holder.who == was.who)
    }
  }
  // A moment is never taken back from the holder who asked for it.
  claim every method except [grant, drop_dead] {
    every was in old @queue {
      if was.moment_asked is some(asked) {
        any request in @queue {
          request.ticket == was.ticket and request.moment_asked is some(latest) and latest >= asked
        }
      }
    }
  }
  // A turn begins with no hold, and only `hold` starts one or changes when it ends.
  claim every method except [hold] {
    if @seat is :held(holder) {
      holder.hold?.until == if old @seat is :held(was) { was.hold?.until } else { none }
    }
  }
  // Only the holder's wrapper can show that they're there. Any script can run a command for them.
  claim every method except [answer, confirm_hold] {
    if @seat is :held(holder) and old @seat is :held(was) { last_sign(holder) == last_sign(was) }
  }
  // The draft to carry stays through any takeover, until a holder opens another or discards it.
  claim every method except [mark_opened, release, forget_turns] {
    @draft_to_carry == old @draft_to_carry
  }
  // A parked draft waits through every takeover, discard and death of a session.
  claim every method except [mark_opened, forget_turns] { @parked == old @parked }

pub Roster is Json { is_saved = true }

// Corrections go ahead of routine edits, and requests of equal rank keep their arrival order.
fn goes_before(first: Request, second: Request) -> Bool {
  if first.who.rank == second.who.rank {
    first.ticket < second.ticket
  } else {
    first.who.rank is :correction
  }
}

// The latest time at which the holder counts as having been there.
spec fn last_sign(holder: Holder) -> Int { holder.hold?.confirmed else holder.since }

// Whether the seat is as it was, apart from its holder's hold.
spec fn is_same_turn(seat: Seat, was: Seat) -> Bool {
  if seat is :held(holder) and was is :held(former) {
    holder == Holder { ..former, hold: holder.hold }
  } else {
    seat == was
  }
}

// Only a new request's time of filing can change, and only to a later one.
spec fn is_same_request(request: Request, was: Request) -> Bool {
  (request.who, request.ticket, request.deadline) == (was.who, was.ticket, was.deadline)
    and if was.is_new {
      request.filed >= was.filed
    } else {
      request.filed == was.filed and not request.is_new
    }
}

pub fn Roster.new() -> Roster { Roster {} }

pub fn Roster.holder(self) -> read Holder? {
  if @seat is :held(holder) { holder } else { none }
}

pub fn Roster.is_held_by(self, session: SessionId) -> Bool {
  @seat is :held(holder) and holder.who.session == session
}

// Returns none unless that turn is the present one.
pub fn Roster.session_with(self, turn: Turn) -> SessionId? {
  claim every session: SessionId {
    (result == session) == (@is_held_by(session) and @last_turn() == turn)
  }

  if @seat is :held(holder) and holder.turn == turn { holder.who.session } else { none }
}

pub fn Roster.first_turn(self) -> Turn { @forgotten + 1 }

// It's before `first_turn` if nobody has had the story yet.
pub fn Roster.last_turn(self) -> Int {
  match @seat {
    :unused => @forgotten
    :held(holder) | :released(holder, _) => holder.turn
  }
}

// Returns the sessions that hold the story or are waiting for it.
pub fn Roster.sessions(self) -> List<SessionId> {
  waiting: List<SessionId> = @queue.map(request => request.who.session)
  if @holder() is some(holder) { [holder.who.session] + waiting } else { waiting }
}

// Returns how many requests are ahead of this session's, or none if it isn't waiting.
pub fn Roster.place_of(self, session: SessionId) -> Int? {
  @queue.find_where(request => request.who.session == session)
}

pub fn Roster.file_request(edit self, who: Colleague, deadline: Millis, now: Millis) {
  claim @seat == old @seat
  claim @queue.size == old @queue.size + 1
  claim every request in old @queue { @queue.has(request) }
  claim any request in @queue {
    request.who == who
      and request.ticket == old @last_ticket + 1
      and request.filed == now
      and request.deadline == deadline
      and request.moment_asked is none
      and request.is_new
  }

  place = @queue.find_where(request => who.rank.outranks(request.who.rank)) else @queue.size
  @last_ticket += 1
  @queue.insert(place, Request { who, ticket: @last_ticket, filed: now, deadline, is_new: true })
}

// Counts each new request as filed now. Its sender may have been suspended between reading the
// clock and adding it to the ledger, and the holder couldn't have answered it in that time.
pub fn Roster.start_deadlines(edit self, now: Millis) {
  claim @seat == old @seat and @queue.size == old @queue.size
  claim every at, was in old @queue {
    @queue[at]
      == if @seat is :held(_) and was.is_new {
        Request { ..was, filed: max(was.filed, now), is_new: false }
      } else {
        was
      }
  }

  if @seat is not :held(_) { return }
  @queue = @queue.map(request => {
    if request.is_new {
      Request { ..request, filed: max(request.filed, now), is_new: false }
    } else {
      request
    }
  })
}

// Gives the story to the first in line, unless someone still holds it.
pub fn Roster.grant(edit self, now: Millis) {
  claim if old @seat is :held(_) or old @queue.is_empty() {
    self == old self
  } else {
    @seat is :held(holder)
      and holder.who == old @queue[0].who
      and holder.turn == (old self).last_turn() + 1
      and holder.since == now
      and @queue == (old @queue[1..]).map(request => Request { ..request, moment_asked: none })
  }

  if @seat is :held(_) or @queue.is_empty() { return }
  follows: Predecessor? = if @seat is :released(former, ending) {
    Predecessor { name: former.who.name, ending }
  } else {
    none
  }

  first = @queue.remove(0)
  @seat = :held(Holder { who: first.who, turn: @last_turn() + 1, since: now, follows })
  @queue = @queue.map(request => Request { ..request, moment_asked: none })
}

// Records that this session's draft is ready, with the drafts that it `parks` or `resumes`, unless
// its turn is over already.
pub fn Roster.mark_opened(
  edit self,
  session: SessionId,
  parks: Parked? = none,
  resumes: [Turn] = [],
) {
  claim @seat == old @seat and @queue == old @queue
  claim if @is_held_by(session) {
    @draft_to_carry is some(turn)
      and turn == @last_turn()
      and @parked
        == (old @parked).filter(waiting => not resumes.has(waiting.turn))
          + if parks is some(added) { [added] } else { [] }
  } else {
    @draft_to_carry == old @draft_to_carry and @parked == old @parked
  }

  if @seat is :held(holder) and holder.who.session == session {
    @draft_to_carry = holder.turn
    @opened += 1
    @parked.retain(waiting => not resumes.has(waiting.turn))
    if parks is some(added) { @parked.push(added) }
  }
}

// Ends this session's turn. It does nothing if the turn is over already.
pub fn Roster.release(edit self, session: SessionId, ending: Ending) {
  claim @queue == old @queue
  claim @seat
    == if old @seat is :held(holder) and holder.who.session == session {
      :released(holder, ending)
    } else {
      old @seat
    }

  // Only the present holder can discard a draft, so a late `:cq` doesn't drop its successor's.
  claim if ending is :discarded and (old self).is_held_by(session) {
    @draft_to_carry is none
  } else {
    @draft_to_carry == old @draft_to_carry
  }

  if @seat is :held(holder) and holder.who.session == session {
    @seat = :released(holder, ending)
    if ending is :discarded { @draft_to_carry = none }
  }
}

// Removes a session whose process has ended, whether it was holding the story or waiting for it.
pub fn Roster.drop_dead(edit self, session: SessionId) {
  claim @queue == (old @queue).filter(request => request.who.session != session)

  @release(session, :vanished)
  @queue.retain(request => request.who.session != session)
}

// Whether this roster is as new as a turn that has a folder. `was_opened` says that the folder
// shows that its draft became the one to carry.
pub fn Roster.knows_of(self, turn: Int, was_opened: Bool) -> Bool {
  claim if turn > @last_turn() { not result }

  if turn != @last_turn() { return turn < @last_turn() }
  not was_opened or @draft_to_carry == turn or @seat is :unused | :released(_, :discarded)
}

// Goes on from a roster that's out of date, since a deletion has taken later entries. `latest` is
// the last turn that has a folder.
pub fn Roster.forget_turns(edit self, latest: TurnCount) {
  // No draft from before is carried or resumed, and no folder's number is used again.
  claim @draft_to_carry is none and @parked.is_empty()
  claim @last_turn() == max((old self).last_turn(), latest) and @queue == old @queue
  claim @seat is :unused or @seat == old @seat

  @draft_to_carry = none
  @parked = []
  if latest > @last_turn() {
    @seat = :unused
    @forgotten = latest
  }
}

// Has routine requests wait for `length` from now, in place of any earlier hold. It does nothing
// unless this session holds the story. It's left to the wrapper to confirm.
pub fn Roster.hold(edit self, session: SessionId, length: Millis, now: Millis) {
  claim @queue == old @queue and is_same_turn(@seat, old @seat)
  claim if @seat is :held(holder) and holder.who.session == session {
    holder.hold is some(hold) and hold.until == now + length
  } else {
    self == old self
  }

  if @seat is :held(holder) and holder.who.session == session {
    confirmed = holder.hold?.confirmed else holder.since
    @seat = :held(Holder { ..holder, hold: Hold { until: now + length, confirmed } })
  }
}

// Like a moment, a confirmation is renewed when it's half spent.
fn Roster.confirm_hold(edit self, session: SessionId, now: Millis) {
  if @seat is :held(holder)
      and holder.who.session == session
      and holder.hold_at(now) is some(hold)
      and now - hold.confirmed >= confirmation_lasts / 2 {
    @seat = :held(Holder { ..holder, hold: Hold { ..hold, confirmed: now } })
  }
}

// Asks for a moment from each request that needs an answer. It does nothing unless this session
// holds the story.
fn Roster.ask_for_moment(edit self, session: SessionId, now: Millis) {
  claim @seat == old @seat and @queue.size == old @queue.size
  claim every at, request in @queue {
    request == Request { ..old @queue[at], moment_asked: request.moment_asked }
  }

  :held(holder) = @seat else return
  if holder.who.session != session { return }
  @queue = @queue.map(request => {
    if needs_answer(request, holder, now) {
      Request { ..request, moment_asked: now }
    } else {
      request
    }
  })
}

// A moment that can be renewed is renewed when it's half spent, and not on every look.
fn needs_answer(request: Request, holder: Holder, now: Millis) -> Bool {
  request.moment_asked is none
    or (holder.who.rank.outranks(request.who.rank)
      and request.due_without_hold(holder) - now < moment / 2)
}

// The answer of a holder's wrapper to those who are waiting. `is_here` says whether its user is.
pub fn Roster.answer(edit self, session: SessionId, is_here: Bool, now: Millis) {
  // A wrapper gives a story up exactly if its own user is away, and somebody wants it who needn't
  // wait for a hold.
  claim if old @seat is :held(holder)
      and holder.who.session == session
      and not is_here
      and (old @queue).any(request => not waits_for_absent(request, holder, now)) {
    @seat == :released(holder, :yielded)
  } else {
    is_same_turn(@seat, old @seat)
  }

  // A hold is confirmed just by its own holder's being there, with at least 5 seconds to spare.
  claim if @seat is :held(holder) and old @seat is :held(was) and holder.hold is some(hold) {
    if is_here and holder.who.session == session and @queue.size > 0 and now < hold.until {
      now - hold.confirmed < 5000 and (holder == was or hold.confirmed == now)
    } else {
      holder == was
    }
  }

  // A holder who is there gets a moment from everyone, and a correction is never left with less
  // than half of one from a routine edit.
  claim if is_here and @seat is :held(holder) and holder.who.session == session {
    every request in @queue {
      request.moment_asked is not none
        and (holder.who.rank is :routine
          or request.who.rank is :correction
          or request.due_without_hold(holder) >= now + 15_000)
    }
  }

  // Nobody else can ask for one, and it can't be dated ahead.
  claim @queue.size == old @queue.size
  claim every at, was in old @queue {
    @queue[at] == was
      or (is_here and @is_held_by(session) and @queue[at] == Request { ..was, moment_asked: now })
  }

  if @queue.is_empty() { return }
  if is_here {
    @ask_for_moment(session, now)
    @confirm_hold(session, now)
  } else if @seat is :held(holder)
      and @queue.any(request => request.held_off_until(holder, is_here) <= now) {
    @release(session, :yielded)
  }
}

// Only a routine request waits for a holder who is away, and only while there's a hold, and its own
// deadline and one moment haven't passed.
spec fn waits_for_absent(request: Request, holder: Holder, now: Int) -> Bool {
  request.who.rank is :routine
    and holder.hold is some(hold)
    and now < hold.until
    and now < max(request.filed, holder.since) + request.deadline + 30_000
}

// When the present turn runs out, or none if the story isn't held or nobody wants it. Any request
// can end it, though the story then goes to the first in line.
pub fn Roster.due(self, now: Millis) -> Int? {
  :held(holder) = @seat else return none
  @queue.map(request => request.due(holder, now)).min()
}

// Supersedes a holder whose time has run out.
pub fn Roster.enforce_deadlines(edit self, now: Millis) {
  proved require if @seat is :held(_) {
    every request in @queue { not request.is_new }
  }

  claim @queue == old @queue
  claim @seat
    == if old @seat is :held(holder) and @queue.any(request => request.due(holder, now) <= now) {
      :released(holder, :superseded)
    } else {
      old @seat
    }

  if @seat is :held(holder) and @due(now) is some(due) and due <= now {
    @seat = :released(holder, :superseded)
  }
}
