import error
import io
import system { FakeDisk }
import tasks
import ./roster { Colleague }
import ./story { Story }

with Fs, Disk, FileInfo, FileControl = FakeDisk.new()

fn with_story(scene: fn(Story) fails io.Error | error.Error) {
  desk = io.Folder.open_or_create("desk")
  story = Story.prepare(desk, "flood.md")
  scene(story)
}

fn Ledger.file(edit self, story: Story, number: Int) {
  who = Colleague { session: "{number}", name: "colleague {number}", rank: :routine }
  @change(story, (edit roster) => roster.file_request(who, 1000, 0))
}

fn waiting(story: Story) -> List<Text> {
  Ledger.load(story).roster.queue.map(request => request.who.session)
}

test "a change builds on those that others have made meanwhile" {
  with_story(story => {
    var sleeper = Ledger.load(story), other = Ledger.load(story)
    for number in 1..=11 { other.file(story, number) }
    sleeper.file(story, 12)
    expect waiting(story).join(" ") == "1 2 3 4 5 6 7 8 9 10 11 12"
  })
}

test "changes that are made at once are all kept" {
  with_story(story => {
    simulate(only: [], () => tasks.each_index(3, number => {
      var ledger = Ledger.load(story)
      ledger.file(story, number)
    }))

    expect waiting(story).sorted() == ["0", "1", "2"]
      and story.desk.list_names(story.path("staging")).is_empty()
  })
}

test "a decision that changes nothing writes nothing" {
  with_story(story => {
    var ledger = Ledger.load(story)
    ledger.change(story, (edit roster) => roster.enforce_deadlines(0))
    expect story.desk.list_names(story.path("ledger")).is_empty()
  })
}

test "a damaged entry is reported, and isn't taken for an empty roster" {
  with_story(story => {
    story.desk.save(story.path("ledger/1"), "\{")
    expect Ledger.load(story) fails error.Error(_)
  })
}

test "an entry with an impossible turn or ticket is reported as damaged" {
  with_story(story => {
    var ledger = Ledger.load(story)
    ledger.file(story, 1)
    ledger.change(story, (edit roster) => roster.grant(0))
    expect Ledger.load(story).roster.last_turn() == 1

    path = story.path("ledger/2")
    field = each(`"turn":`, `"last_ticket":`)
    story.desk.save(
      path,
      story.desk.read_text(path).replace("{field}1", "{field}{Int.max_value()}"),
    )
    expect Ledger.load(story) fails error.Error(_)
  })
}
