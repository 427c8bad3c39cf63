// Who has a story, and who is waiting for it. These are the rules alone, and they use no ports.

// A session's random name, which is also the name of its folder.
pub type SessionId = Text where it.size > 0 and it.bytes.all(byte => byte is '0'..='9' | 'a'..='f')

// The holders of a story are numbered from 1, and a number is never used again.
pub type Turn = Int where it >= 1

pub type Rank = routine | correction

pub fn Rank.outranks(self, other: Rank) -> Bool { self is :correction and other is :routine }

pub data Colleague { session: SessionId, name: Text, rank: Rank }

// Tickets are numbered in the order that requests arrive.
pub data Request { who: Colleague, ticket: Int }

pub data Holder { who: Colleague, turn: Turn }

pub table Ending {
  finished
  discarded
  yielded
  superseded
  vanished
}

pub type Seat = unused | held(Holder) | released(Holder, Ending)

pub type Roster {
  pub readonly seat: Seat = :unused,
  pub readonly queue: List<Request> = [],  // The first is served next.
  last_ticket: Int = 0,
}
  claim every request in @queue { request.ticket <= @last_ticket }
  claim every later in 0..@queue.size {
    every earlier in 0..later { goes_before(@queue[earlier], @queue[later]) }
  }

// Corrections go ahead of routine edits, and requests of equal rank keep their arrival order.
fn goes_before(first: Request, second: Request) -> Bool {
  if first.who.rank == second.who.rank {
    first.ticket < second.ticket
  } else {
    first.who.rank is :correction
  }
}

pub fn Roster.new() -> Roster { Roster {} }

pub fn Roster.holder(self) -> read Holder? {
  if @seat is :held(holder) { holder } else { none }
}

// Returns 0 if nobody has had the story yet.
pub fn Roster.last_turn(self) -> Int {
  match @seat {
    :unused => 0
    :held(holder) | :released(holder, _) => holder.turn
  }
}

// Returns how many requests are ahead of this session's, or none if it isn't waiting.
pub fn Roster.place_of(self, session: SessionId) -> Int? {
  @queue.find_where(request => request.who.session == session)
}

pub fn Roster.file_request(edit self, who: Colleague) {
  claim @seat == old @seat
  claim @queue.size == old @queue.size + 1
  claim every request in old @queue { @queue.has(request) }
  claim any request in @queue {
    request.who == who and request.ticket == old @last_ticket + 1
  }

  place = @queue.find_where(request => who.rank.outranks(request.who.rank)) else @queue.size
  @last_ticket += 1
  @queue.insert(place, Request { who, ticket: @last_ticket })
}

// Gives the story to the first in line, unless someone still holds it.
pub fn Roster.grant(edit self) {
  claim if old @seat is :held(_) or old @queue.is_empty() {
    self == old self
  } else {
    @seat is :held(holder)
      and holder.who == old @queue[0].who
      and holder.turn == (old self).last_turn() + 1
      and @queue == old @queue[1..]
  }

  if @seat is :held(_) or @queue.is_empty() { return }
  first = @queue.remove(0)
  @seat = :held(Holder { who: first.who, turn: @last_turn() + 1 })
}

// Ends this session's turn. It does nothing if the turn is over already.
pub fn Roster.release(edit self, session: SessionId, ending: Ending) {
  claim @queue == old @queue
  claim @seat
    == if old @seat is :held(holder) and holder.who.session == session {
      :released(holder, ending)
    } else {
      old @seat
    }

  if @seat is :held(holder) and holder.who.session == session { @seat = :released(holder, ending) }
}

// Removes a session whose process has ended, whether it was holding the story or waiting for it.
pub fn Roster.forget(edit self, session: SessionId) {
  claim @queue == (old @queue).filter(request => request.who.session != session)

  @release(session, :vanished)
  @queue.retain(request => request.who.session != session)
}
