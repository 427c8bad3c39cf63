fn colleague(number: Int, rank: Rank) -> Colleague {
  Colleague { session: "{number}", name: "colleague {number}", rank }
}

// Serves everyone who is waiting, and returns the holders in order.
fn Roster.serve_all(edit self) -> List<Holder> {
  var holders = List<Holder>()
  while not @queue.is_empty() {
    @grant(0)
    holder = copy @holder() else panic("the story was free")
    @release(holder.who.session, :finished)
    holders.push(holder)
  }

  holders
}

test "corrections are served first, and each rank in its order of arrival" (ranks: List<Rank>) {
  var roster = Roster.new(), corrections = List<Colleague>(), routine = List<Colleague>()
  for number, rank in ranks {
    who = colleague(number, rank)
    roster.file_request(who, 1000, 0)
    if rank is :correction { corrections.push(who) } else { routine.push(who) }
  }

  holders = roster.serve_all()
  expect holders.map(holder => holder.who) == corrections + routine
  for index, holder in holders { expect holder.turn == index + 1 }
}

test "a story that's held isn't granted, and only its holder can release it" {
  var roster = Roster.new()
  roster.file_request(colleague(1, :routine), 1000, 0)
  roster.grant(0)
  roster.file_request(colleague(2, :correction), 1000, 0)
  roster.release("2", :finished)
  roster.grant(0)
  expect roster.holder()?.who.session == "1" and roster.place_of("2") == 0
}

test "a session that has ended loses its turn or its place" {
  var roster = Roster.new()
  for number in 1..=3 { roster.file_request(colleague(number, :routine), 1000, 0) }
  roster.grant(0)
  roster.drop_dead("2")
  roster.drop_dead("1")
  expect roster.seat is :released(_, :vanished)
  expect roster.serve_all().map(holder => holder.who.session) == ["3"]
}

// Session 1 has held the story since 0 s, and at 5 s session 2 gave it 10 s to answer.
fn contested(holder: Rank, requester: Rank) -> Roster {
  var roster = Roster.new()
  roster.file_request(colleague(1, holder), 1000, 0)
  roster.grant(0)
  roster.file_request(colleague(2, requester), 10_000, 5000)
  roster.start_deadlines(5000)
  roster
}

test "a silent holder is superseded at the deadline, and no sooner" (holder: Rank, other: Rank) {
  var roster = contested(holder, other)
  roster.enforce_deadlines(14_999)
  expect roster.seat is :held(_)
  roster.enforce_deadlines(15_000)
  expect roster.seat is :released(_, :superseded)
}

test "a moment counts once, unless a correction asks it of a routine edit" (
  holder: Rank,
  other: Rank,
) {
  var roster = contested(holder, other)
  roster.ask_for_moment("1", 6000)
  expect roster.due(6000) == 45_000
  roster.ask_for_moment("1", 40_000)
  expect roster.due(40_000)
    == if holder is :correction and other is :routine { 70_000 } else { 45_000 }
}

test "only the holder can ask for a moment" {
  var roster = contested(:routine, :routine)
  roster.ask_for_moment("2", 6000)
  expect roster.due(6000) == 15_000
}

test "a short deadline hurries the holder but jumps no queue, and starts again for the next" {
  var roster = contested(:routine, :routine)
  roster.file_request(colleague(3, :routine), 1000, 6000)
  roster.start_deadlines(6000)
  roster.ask_for_moment("1", 6500)
  roster.enforce_deadlines(37_000)
  roster.grant(37_000)
  expect roster.holder()?.who.session == "2" and roster.due(37_000) == 38_000
}

test "a request that arrives late has its deadline counted from then, and only once" {
  var roster = contested(:routine, :routine)
  roster.file_request(colleague(3, :routine), 1000, 6000)
  roster.start_deadlines(9000)
  roster.start_deadlines(9500)
  expect roster.queue.map(request => request.filed) == [5000, 9000] and roster.due(9500) == 10_000
}

test "the draft to carry outlasts a turn that never opened one, and a late discard" {
  var roster = contested(:routine, :routine)
  roster.mark_opened("1")
  roster.enforce_deadlines(15_000)
  roster.grant(15_000)
  roster.release("1", :discarded)
  roster.drop_dead("2")
  roster.mark_opened("2")
  expect roster.last_turn() == 2 and roster.draft_to_carry == 1
}

test "a request that's withdrawn takes its deadline with it" {
  var roster = contested(:routine, :correction)
  roster.drop_dead("2")
  roster.enforce_deadlines(1_000_000)
  expect roster.seat is :held(_)
}

// What a holder does from some second on.
type Absence = away | suspended
type Second = Int where 6 <= it <= 120

// Checks the deadlines each second, and returns when session 1 loses the story.
fn Roster.second_lost(take self, absence: Absence, absent_from: Int) -> Int {
  var roster = self, second = 6
  loop {
    is_here = second < absent_from
    if is_here or absence is :away { roster.answer("1", is_here, second * 1000) }
    roster.enforce_deadlines(second * 1000)
    if not roster.is_held_by("1") { return second }
    second += 1
  }
}

test "a hold adds time for a holder who is there, takes none away, and delays no correction" (
  holder: Rank,
  other: Rank,
  until: Second,
  absence: Absence,
  absent_from: Second,
) {
  plain = contested(holder, other)
  var held = copy plain
  held.hold("1", (until - 5) * 1000, 5000)
  (without, lost) =
    (plain.second_lost(absence, absent_from), held.second_lost(absence, absent_from))

  expect without <= lost <= max(without, until)
  if other is :correction {
    expect lost == without
  } else {
    // The deadline and one moment end at 45 s.
    expect lost >= min(until, max(45, absent_from))
    expect lost <= max(without, max(45, absent_from + if absence is :away { 0 } else { 10 }))
  }
}

test "only the holder can put a story on hold or confirm it, and the next starts without one" {
  var roster = contested(:routine, :routine)
  roster.hold("2", 600_000, 6000)
  expect roster == contested(:routine, :routine)

  roster.hold("1", 600_000, 6000)
  roster.answer("1", true, 6000)
  roster.answer("2", true, 15_000)
  expect roster.due(15_999) == 606_000 and roster.due(16_000) == 45_000

  roster.release("1", :yielded)
  roster.grant(20_000)
  expect roster.holder() is some(holder) and holder.hold is none
}

test "whatever holds are made for her, a suspended holder has just the deadline and one moment" (
  holder: Rank,
  suspended_from: Second,
  holds: List<(Second, Second)>,
) {
  var roster = contested(holder, :routine), second = 6
  while roster.is_held_by("1") {
    for (_, length) in holds.filter(((made, _)) => made == second) {
      roster.hold("1", length * 1000, second * 1000)
    }

    if second < suspended_from { roster.answer("1", true, second * 1000) }
    roster.enforce_deadlines(second * 1000)
    second += 1
  }

  // The deadline and one moment end at 45 s, and it takes 10 s to notice. A correction may have
  // just asked for another moment.
  expect second - 1 <= max(45, suspended_from + if holder is :routine { 10 } else { 30 })
}
