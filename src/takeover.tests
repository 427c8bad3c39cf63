import error
import io
import system { FakeDisk }
import tasks
import unix { FakeProcess }
import ./roster { Colleague }
import ./session { Session }

with Fs, Disk, FileInfo, FileControl = FakeDisk.new(), Process = FakeProcess.new()

fn with_story(scene: fn(Story, edit Ledger) fails io.Error | error.Error) {
  desk = io.Folder.open_or_create("desk")
  story = Story.prepare(desk, "flood.md")
  var ledger = Ledger.load(story)
  scene(story, edit ledger)
}

fn join(story: Story, edit ledger: Ledger, name: Str) -> Session {
  joined = Session.begin(story)
  who = Colleague { session: joined.id, name, rank: :routine }
  ledger.change(story, (edit roster) => roster.file_request(who, 10_000, now()))
  advance(story, edit ledger)
  joined
}

test "a holder can save until the deadline, and never after the takeover" {
  with_story((story, edit ledger) => {
    ann = join(story, edit ledger, "Ann")
    bob = join(story, edit ledger, "Bob")
    expect session.publish(story, ann.id, "in time")

    _ = tasks.sleep(10s)
    advance(story, edit ledger)
    expect ledger.roster.holder()?.who.name == "Bob"
    expect not session.publish(story, ann.id, "too late") and story.text() == "in time"
    expect session.publish(story, bob.id, "Bob's") and story.text() == "Bob's"
  })
}

test "sessions whose locks are gone are passed over at once" {
  with_story((story, edit ledger) => {
    ann = join(story, edit ledger, "Ann")
    bob = join(story, edit ledger, "Bob")
    cy = join(story, edit ledger, "Cy")
    _ = take ann
    _ = take bob

    advance(story, edit ledger)
    expect ledger.roster.holder()?.who.name == "Cy" and ledger.roster.last_turn() == 2
    expect story.desk.list_names(story.path("sessions")) == [cy.id]
  })
}

test "a grant waits while a late save gets in the way of the fence" {
  with_story((story, edit ledger) => {
    ann = join(story, edit ledger, "Ann")
    _bob = join(story, edit ledger, "Bob")
    _ = tasks.sleep(10s)

    // A removal tries the folder, empties it, and tries again.
    for _ in 0..2 { FileControl.remove_in.answer_next(:failed(:not_empty)) }
    advance(story, edit ledger)
    expect ledger.roster.seat is :released(_, :superseded)

    advance(story, edit ledger)
    expect ledger.roster.holder()?.who.name == "Bob" and not session.publish(story, ann.id, "late")
  })
}

test "a holder whose lock can't be tried isn't taken for dead" {
  with_story((story, edit ledger) => {
    ann = join(story, edit ledger, "Ann")
    FileControl.flock.answer_next(:failed(:denied))
    expect advance(story, edit ledger) fails io.Error { reason: :denied, .. }
    expect ledger.roster.is_held_by(ann.id) and session.publish(story, ann.id, "still hers")
  })
}

test "a dead session isn't taken for alive while another process tries its lock" {
  with_story((story, edit _ledger) => {
    id = copy Session.begin(story).id
    _probe = story.desk.subfolder(story.path("sessions/{id}")).lock(shared: true)
    expect not session.is_alive(story, id)
  })
}
