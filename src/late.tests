// What a former holder writes or types after a handover, through the real main.
import server/scenarios { set_disk_fault, wait, write_file }
import ./newsroom {
  Keyboards, Typed, desk, dismiss, draft_file, flood_story, in_newsroom, keys, open, stranded,
  yield_turn,
}

with Keyboards = Typed.new()

test "a former holder's late paragraph stays listed when her draft loses it" with scenarios {
  in_newsroom(() => {
    _ = open("Ann", "--idle 0s")
    _ = open("Bob")
    keys("Bob", "replace Corrected.; write; exit 0")
    keys("Ann", "add Late quote.; {each("write", "pause")}")
    wait(10s)
    keys("Ann", "replace Lead.; write")
    wait(11s)
    keys("Ann", "exit 0")
    expect stranded() == ["Late quote."] and desk().contains("by Ann in turn 1")

    dismiss("Late quote.")
    expect stranded().is_empty()
  })
}

// Some of these begin with others, and the last is the story's own.
table LateWords | text: Str {
  late          | "Late"
  quote         | "Late quote."
  other         | "Other."
  shortened     | "Lead"
  lead          | "Lead."
}

type Pause = Int where 0 <= it <= 10

// She makes her draft two paragraphs, and leaves it for a second and the pause.
data LateEdit { paragraphs: [LateWords; 2], is_written: Bool, pause: Pause }

type LateEdits = List<LateEdit> where it.size <= 8

fn is_longer(paragraph: Str, than: Str) -> Bool {
  paragraph != than and paragraph.starts_with(than)
}

test "whatever a former holder leaves for 10 seconds stays listed, if only in a longer form" (
  edits: LateEdits,
) with scenarios {
  set_time_limit(120s)
  in_newsroom(() => {
    _ = open("Ann")
    yield_turn(1)

    // `ages` has how many seconds each paragraph of her draft has been there.
    var ages = Map<Text, Int>(), due = Set<Text>(), lengthened = Set<Text>()
    for LateEdit { paragraphs: [first, second], is_written, pause } in edits {
      how = if is_written { "write" } else { "pause" }
      keys("Ann", "replace {first.text}; add {second.text}; {how}")
      wait(1s * pause)

      own = [first, second].filter(words => words is not :lead).map(words => copy words.text)
      lengthened.add_all(due.filter(was => own.any(paragraph => is_longer(paragraph, was))))
      ages = Map.of(own, paragraph => (paragraph, (ages.get(paragraph) else 0) + 1 + pause))
      due.extend(own.filter(paragraph => ages[paragraph] >= 10))

      listed = stranded()
      for paragraph in due {
        expect listed.has(paragraph)
          or (lengthened.has(paragraph) and listed.any(other => is_longer(other, paragraph)))
      }
    }
  })
}

test "a late paragraph that's typed with pauses is listed once, and a slip isn't kept"
    with scenarios {
  in_newsroom(() => {
    _ = open("Ann")
    yield_turn(1)
    for (words, pause) in [("Ltae", 1s), ("Late", 10s), ("Late quo", 10s), ("Late quote.", 10s)] {
      keys("Ann", "replace {words}; pause")
      wait(pause)
    }

    keys("Ann", "replace Lead.; write")
    expect stranded() == ["Late quote."]
  })
}

test "a late paragraph is kept once the disk has room again" with scenarios {
  in_newsroom(() => {
    ann = open("Ann")
    yield_turn(1)
    keys("Ann", "add Late quote.; write")
    set_disk_fault(:full)
    wait(10s)
    expect ann.exit_code() is none and ann.stderr().count("can't keep what you write") == 1

    write_file(draft_file(1), "")
    set_disk_fault(:ok)
    wait(2s)
    expect stranded() == ["Late quote."]
  })
}

test "a late paragraph that's reworded is listed in each form, in order" with scenarios {
  in_newsroom(flood_story, () => {
    ann = open("Ann")
    yield_turn(1)
    for command in ["add The mayor left.", "change left stayed"] {
      keys("Ann", "{command}; write")
      wait(10s)
    }

    write_file(draft_file(1), flood_story)
    keys("Ann", "exit 0")
    expect ann.exit_code() == 3 and stranded() == ["The mayor left.", "The mayor stayed."]
    expect desk().count("by Ann in turn 1") == 2
  })
}
