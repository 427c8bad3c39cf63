fn colleague(number: Int, rank: Rank) -> Colleague {
  Colleague { session: "{number}", name: "colleague {number}", rank }
}

// Serves everyone who is waiting, and returns the holders in order.
fn Roster.serve_all(edit self) -> List<Holder> {
  var holders = List<Holder>()
  while not @queue.is_empty() {
    @grant()
    holder = copy @holder() else panic("the story was free")
    @release(holder.who.session, :finished)
    holders.push(holder)
  }

  holders
}

test "corrections are served first, and each rank in its order of arrival" (ranks: List<Rank>) {
  var roster = Roster.new(), corrections = List<Colleague>(), routine = List<Colleague>()
  for number, rank in ranks {
    who = colleague(number, rank)
    roster.file_request(who)
    if rank is :correction { corrections.push(who) } else { routine.push(who) }
  }

  holders = roster.serve_all()
  expect holders.map(holder => holder.who) == corrections + routine
  for index, holder in holders { expect holder.turn == index + 1 }
}

test "a story that's held isn't granted, and only its holder can release it" {
  var roster = Roster.new()
  roster.file_request(colleague(1, :routine))
  roster.grant()
  roster.file_request(colleague(2, :correction))
  roster.release("2", :finished)
  roster.grant()
  expect roster.holder()?.who.session == "1" and roster.place_of("2") == 0
}

test "a session that has ended loses its turn or its place" {
  var roster = Roster.new()
  for number in 1..=3 { roster.file_request(colleague(number, :routine)) }
  roster.grant()
  roster.forget("2")
  roster.forget("1")
  expect roster.seat is :released(_, :vanished)
  expect roster.serve_all().map(holder => holder.who.session) == ["3"]
}
