import error
import io
import system { FakeDisk }
import tasks
import unix { FakeProcess }
import ./roster { Colleague }
import ./session { Session }

with Fs, Disk, FileInfo, FileControl = FakeDisk.new(), Process = FakeProcess.new()

fn with_story(scene: fn(Story, edit Ledger) fails io.Error | error.Error) {
  desk = io.Folder.open_or_create("desk")
  story = Story.new(desk, "flood.md")
  story.prepare()
  var ledger = Ledger.load(story)
  scene(story, edit ledger)
}

fn join(story: Story, edit ledger: Ledger, name: Str) -> Session {
  joined = Session.begin(story)
  who = Colleague { session: joined.id, name, rank: :routine }
  ledger.change(story, (edit roster) => roster.file_request(who, 10_000, now()))
  advance(story, edit ledger)
  joined
}

test "a holder can save until the deadline, and never after the takeover" {
  with_story((story, edit ledger) => {
    ann = join(story, edit ledger, "Ann")
    bob = join(story, edit ledger, "Bob")
    expect session.publish(story, ann.id, "in time")

    _ = tasks.sleep(10s)
    advance(story, edit ledger)
    expect ledger.roster.holder()?.who.name == "Bob"
    expect not session.publish(story, ann.id, "too late") and story.text() == "in time"
    expect session.publish(story, bob.id, "Bob's") and story.text() == "Bob's"
  })
}

test "sessions whose locks are gone are passed over at once" {
  with_story((story, edit ledger) => {
    ann = join(story, edit ledger, "Ann")
    bob = join(story, edit ledger, "Bob")
    cy = join(story, edit ledger, "Cy")
    _ = take ann
    _ = take bob

    advance(story, edit ledger)
    expect ledger.roster.holder()?.who.name == "Cy" and ledger.roster.last_turn() == 2
    expect story.list("sessions") == [cy.id]
  })
}
