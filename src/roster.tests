fn colleague(number: Int, rank: Rank) -> Colleague {
  Colleague { session: "{number}", name: "colleague {number}", rank }
}

// Serves everyone who is waiting, and returns the holders in order.
fn Roster.serve_all(edit self) -> List<Holder> {
  var holders = List<Holder>()
  while not @queue.is_empty() {
    @grant(0)
    holder = copy @holder() else panic("the story was free")
    @release(holder.who.session, :finished)
    holders.push(holder)
  }

  holders
}

test "corrections are served first, and each rank in its order of arrival" (ranks: List<Rank>) {
  var roster = Roster.new(), corrections = List<Colleague>(), routine = List<Colleague>()
  for number, rank in ranks {
    who = colleague(number, rank)
    roster.file_request(who, 1000, 0)
    if rank is :correction { corrections.push(who) } else { routine.push(who) }
  }

  holders = roster.serve_all()
  expect holders.map(holder => holder.who) == corrections + routine
  for index, holder in holders { expect holder.turn == index + 1 }
}

test "a story that's held isn't granted, and only its holder can release it" {
  var roster = Roster.new()
  roster.file_request(colleague(1, :routine), 1000, 0)
  roster.grant(0)
  roster.file_request(colleague(2, :correction), 1000, 0)
  roster.release("2", :finished)
  roster.grant(0)
  expect roster.holder()?.who.session == "1" and roster.place_of("2") == 0
}

test "a session that has ended loses its turn or its place" {
  var roster = Roster.new()
  for number in 1..=3 { roster.file_request(colleague(number, :routine), 1000, 0) }
  roster.grant(0)
  roster.forget("2")
  roster.forget("1")
  expect roster.seat is :released(_, :vanished)
  expect roster.serve_all().map(holder => holder.who.session) == ["3"]
}

// Session 1 has held the story since 0 s, and at 5 s session 2 gave it 10 s to answer.
fn contested(holder: Rank, requester: Rank) -> Roster {
  var roster = Roster.new()
  roster.file_request(colleague(1, holder), 1000, 0)
  roster.grant(0)
  roster.file_request(colleague(2, requester), 10_000, 5000)
  roster.start_deadlines(5000)
  roster
}

test "a silent holder is superseded at the deadline, and no sooner" (holder: Rank, other: Rank) {
  var roster = contested(holder, other)
  roster.enforce_deadlines(14_999)
  expect roster.seat is :held(_)
  roster.enforce_deadlines(15_000)
  expect roster.seat is :released(_, :superseded)
}

test "a moment counts once, unless a correction asks it of a routine edit" (
  holder: Rank,
  other: Rank,
) {
  var roster = contested(holder, other)
  roster.ask_for_moment("1", 6000)
  expect roster.due() == 45_000
  roster.ask_for_moment("1", 40_000)
  expect roster.due() == if holder is :correction and other is :routine { 70_000 } else { 45_000 }
}

test "only the holder can ask for a moment" {
  var roster = contested(:routine, :routine)
  roster.ask_for_moment("2", 6000)
  expect roster.due() == 15_000
}

test "a short deadline hurries the holder but jumps no queue, and starts again for the next" {
  var roster = contested(:routine, :routine)
  roster.file_request(colleague(3, :routine), 1000, 6000)
  roster.start_deadlines(6000)
  roster.ask_for_moment("1", 6500)
  roster.enforce_deadlines(37_000)
  roster.grant(37_000)
  expect roster.holder()?.who.session == "2" and roster.due() == 38_000
}

test "a request that arrives late has its deadline counted from then, and only once" {
  var roster = contested(:routine, :routine)
  roster.file_request(colleague(3, :routine), 1000, 6000)
  roster.start_deadlines(9000)
  roster.start_deadlines(9500)
  expect roster.queue.map(request => request.filed) == [5000, 9000] and roster.due() == 10_000
}

test "the draft to carry outlasts a turn that never opened one, and a late discard" {
  var roster = contested(:routine, :routine)
  roster.mark_opened("1")
  roster.enforce_deadlines(15_000)
  roster.grant(15_000)
  roster.release("1", :discarded)
  roster.forget("2")
  roster.mark_opened("2")
  expect roster.last_turn() == 2 and roster.draft_to_carry == 1
}

test "a request that's withdrawn takes its deadline with it" {
  var roster = contested(:routine, :correction)
  roster.forget("2")
  roster.enforce_deadlines(1_000_000)
  expect roster.seat is :held(_)
}
