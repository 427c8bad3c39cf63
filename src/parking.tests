import server/scenarios { HostProcess, power_loss, run_command, start_command, wait, write_file }
import ./newsroom {
  Keyboards, Typed, desk, dismiss, draft, draft_file, edit_as, flood_story, from_turn, in_newsroom,
  keys, kill_at_each, open, story, stranded, suspend_at_each, type_ahead, yield_turn,
}
import ./paragraphs

with Keyboards = Typed.new()

const headline = "Flood hits town"
const twelve = "Twelve people were hurt."
const two = "Two people were hurt."
const twenty = "Twenty people were hurt."
const river = "The river rose overnight."
const arrest = "Police have arrested John Smith."
const bridge = "The bridge is closed."

fn text_of(paragraphs: [Str]) -> Text { paragraphs.join("\n\n") + "\n" }

fn ann_hands_over(text: Str) {
  _ = open("Ann")
  write_file(draft_file(1), text)
  yield_turn(1)
}

fn bob_corrects() -> HostProcess {
  bob = open("Bob", "--from-saved --rank correction")
  keys("Bob", "change Twelve Two; write; exit 0")
  expect bob.exit_code() == 0
  bob
}

fn parked() -> List<Text> {
  desk().lines().filter_map(line => copy line.strip_prefix("  parked: "))
}

test "a correction of the saved story parks the draft, whether it was written or typed"
    with scenarios {
  in_newsroom(flood_story, () => {
    _ = open("Ann", "--idle 0s")
    keys("Ann", "add Police have arrested TK; {each("write", "pause")}")
    bob = open("Bob", "--from-saved --rank correction")
    expect draft(2) == story() and bob.stderr().contains("Ann's draft from turn 1 is parked")

    keys("Bob", "change Twelve Two; write")
    expect run_command(from_turn(2, "save")).exit_code == 0
    expect story() == text_of([headline, two, river])

    _ = open("Cy", "--deadline 1h")
    expect desk().lines()[2..] == [
      "  waiting 1: Cy (routine, asked to wait a moment)",
      "  parked: Ann's draft from turn 1",
      "  stranded {paragraphs.label("Police have arrested TK".bytes)}, by Ann in turn 1:",
      "    | Police have arrested TK",
    ]
  })
}

test "a draft that wouldn't be carried isn't parked" with scenarios {
  in_newsroom(flood_story, () => {
    _ = open("Ann", "--idle 0s")
    keys("Ann", "add {bridge}; write")
    how = each("saved", "discarded", "blank", "half written", "outdated")
    match how {
      "saved" => keys("Ann", "exit 0")
      "discarded" => keys("Ann", "exit 1")
      "blank" => keys("Ann", "clear; write")
      "half written" => keys("Ann", "write_slowly")
      else => write_file("flood.md", "Newer.\n")
    }

    bob = open("Bob", "--from-saved")
    wait(2s)
    expect draft(2) == story() and parked().is_empty() and not bob.stderr().contains("parked")
    expect bob.stderr().contains("isn't carried along") == (how is not "saved" | "discarded")
  })
}

test "a parked draft is named for its last turn, and its paragraphs for their writer"
    with scenarios {
  in_newsroom(flood_story, () => {
    ann_hands_over(text_of([headline, twelve, river, bridge]))
    _ = open("Cy")
    keys("Cy", "exit 0")
    _ = bob_corrects()
    expect parked() == ["Cy's draft from turn 2"]
    expect stranded() == [bridge] and desk().contains("by Ann in turn 1")
  })
}

test "a resumed draft has nothing new to save until it's written" with scenarios {
  in_newsroom(flood_story, () => {
    _ = open("Ann", "--idle 0s")
    keys("Ann", "add {bridge}; {each("write", "pause")}")
    _ = bob_corrects()
    cy = open("Cy")
    expect draft(3) == text_of([headline, two, river, bridge])
    expect cy.stderr().contains("resuming Ann's draft from turn 1")
    expect parked().is_empty() and stranded().is_empty()

    refused = run_command(from_turn(3, "save"))
    expect refused.exit_code == 0 and refused.stderr.contains("nothing new to save")
    expect story() == text_of([headline, two, river])

    keys("Cy", "write")
    expect run_command(from_turn(3, "save")).exit_code == 0 and story() == draft(3)
  })
}

test "a resumed draft that's carried on can be saved once a holder has written it" with scenarios {
  in_newsroom(flood_story, () => {
    ann_hands_over(text_of([headline, twelve, river, bridge]))
    _ = bob_corrects()
    writer = each("Cy", "Di", "nobody")
    for at, name in ["Cy", "Di"] {
      process = open(name)
      if name == writer { keys(name, "write") }
      if each(true, false) {
        process.signal(:kill)
      } else {
        yield_turn(at + 3)
        keys(name, "write")  // This is too late to count.
      }
    }

    _ = open("Ed")
    expect run_command(from_turn(5, "save")).exit_code == 0
    expect story().contains(bridge) == (writer != "nobody")
  })
}

test "changes beside a correction are merged with it" with scenarios {
  in_newsroom(flood_story, () => {
    ann_hands_over(text_of(["Flood hits city", twelve, bridge, river]))
    _ = bob_corrects()
    expect open("Cy").stderr().contains("0 paragraphs were left out")
    expect draft(3) == text_of(["Flood hits city", two, bridge, river]) and stranded().is_empty()
  })
}

test "a change to a corrected paragraph is left out, and stays stranded" with scenarios {
  in_newsroom(flood_story, () => {
    reworded = "Twelve people were hurt, police said."
    ann_hands_over(text_of([headline, reworded, river, bridge]))
    _ = bob_corrects()
    expect open("Cy").stderr().contains("1 paragraph was left out")
    expect draft(3) == text_of([headline, two, river, bridge])
    expect stranded() == [reworded] and desk().contains("by Ann in turn 1")
  })
}

test "a corrected paragraph doesn't come back because the draft moved it" with scenarios {
  in_newsroom(flood_story, () => {
    ann_hands_over(text_of([headline, river, twelve]))
    _ = bob_corrects()
    _ = open("Cy")
    expect draft(3) is some(text)
      and (text == text_of([headline, two, river]) or text == text_of([headline, river, two]))
  })
}

test "several drafts are parked, and resumed from the newest" with scenarios {
  in_newsroom(flood_story, () => {
    ann_hands_over(text_of([headline, twelve, river, bridge]))
    _ = open("Bob", "--from-saved")
    keys("Bob", "change Twelve Two; write")
    yield_turn(2)

    _ = open("Di", "--from-saved")
    expect draft(3) == text_of([headline, twelve, river])
    expect parked() == ["Ann's draft from turn 1", "Bob's draft from turn 2"]
    keys("Di", "add Roads are shut.; write; exit 0")
    expect story() == text_of([headline, twelve, river, "Roads are shut."])

    expect open("Cy").stderr() == """
      handover: you have flood.md, as turn 4, after Di finished
      handover: you are resuming Bob's draft from turn 2, which hasn't been saved
      handover: you are resuming Ann's draft from turn 1, which hasn't been saved
      handover: 0 paragraphs were left out

      """
    expect draft(4) == text_of([headline, two, river, "Roads are shut.", bridge])
  })
}

test "a parked draft is merged into a carried one, or outlasts its discarding" with scenarios {
  in_newsroom(flood_story, () => {
    ann_hands_over(text_of([headline, twelve, river, bridge]))
    _ = open("Bob", "--from-saved")
    (code, hurt) = each((127, two), (1, twelve))
    keys("Bob", "change Twelve Two; write; exit {code}")
    _ = open("Cy")
    expect draft(3) == text_of([headline, hurt, river, bridge])
  })
}

test "a draft is parked as it was handed over, and isn't parked again after a discard"
    with scenarios {
  in_newsroom(flood_story, () => {
    ann = open("Ann")
    keys("Ann", "add {bridge}  ; write")
    written = draft(1)
    ann.signal(:stop)
    _ = open("Bob", "--from-saved --deadline 1s")
    wait(2s)
    if each(true, false) { keys("Ann", "add Late quote.; write") }  // Her wrapper then seals this.
    ann.signal(:cont)
    wait(1s)
    expect ann.stderr().contains("has been handed over")
    keys("Ann", "add Late quote.; write")
    expect run_command(from_turn(1, "save")).exit_code == 3

    keys("Bob", "exit 0")
    _ = open("Cy")
    expect draft(3) == written and stranded() == ["Late quote."]

    keys("Cy", "exit 1")
    expect parked().is_empty() and stranded() == [bridge, "Late quote."]
    expect desk().count("by Ann in turn 1") == 2
    _ = open("Di")
    expect draft(4) == text_of([headline, twelve, river])
  })
}

test "a warning goes to whoever resumes a draft, which is then carried on as one" with scenarios {
  in_newsroom(flood_story, () => {
    ann = open("Ann")
    write_file(draft_file(1), text_of([headline, twelve, river]) + "\nThe bri")
    ann.signal(:kill)
    expect not bob_corrects().stderr().contains("check how it ends")

    changed = text_of(["Flood hits city", two, river])
    write_file("flood.md", changed)
    for at, name in ["Cy", "Di"] {
      expect open(name).stderr().contains("check how it ends")
      expect draft(at + 3) == changed + "\nThe bri"
      keys(name, "exit 0")
      expect story() == changed
    }
  })
}

test "spacing and line endings stay, and a saved draft isn't parked again" with scenarios {
  in_newsroom(flood_story, () => {
    original = "{headline}\r\n\r\n\r\n{twelve}\r\n\r\n{river}\r\n"
    write_file("flood.md", original)
    ann_hands_over("{original}\r\n{bridge}\r\n")
    _ = bob_corrects()
    _ = open("Cy")
    expect draft(3) == "{original.replace("Twelve", "Two")}\r\n{bridge}\r\n"

    keys("Cy", "write; exit 0")
    _ = open("Di", "--from-saved")
    expect story() == draft(3) and draft(4) == story() and parked().is_empty()
  })
}

test "a dismissed paragraph is still resumed" with scenarios {
  in_newsroom(flood_story, () => {
    ann_hands_over(text_of([headline, twelve, river, bridge]))
    _ = bob_corrects()
    dismiss(bridge)
    expect stranded().is_empty() and parked().size == 1
    _ = open("Cy")
    expect draft(3) == text_of([headline, two, river, bridge])
  })
}

test "a draft that can't be read stays parked, and the others are resumed" with scenarios {
  in_newsroom(flood_story, () => {
    ann_hands_over(text_of([headline, twelve, river, bridge]))
    _ = open("Bob", "--from-saved")
    keys("Bob", "change Twelve Two; write; exit 127")
    _ = open("Di", "--from-saved")
    keys("Di", "exit 0")

    file = ".flood.md.handover/turns/1/parked-2"
    scenarios.main_host().edit_disk((edit disk) => { disk.denied.push(file) })
    expect open("Cy").stderr().contains("Ann's draft from turn 1 stays parked")
    expect draft(4) == text_of([headline, two, river]) and parked() == ["Ann's draft from turn 1"]

    keys("Cy", "exit 0")
    scenarios.main_host().edit_disk((edit disk) => disk.denied.clear())
    _ = open("Ed")
    expect draft(5) == text_of([headline, two, river, bridge]) and parked().is_empty()
  })
}

test "writing a resumed draft also counts for the typing that it was merged into" with scenarios {
  in_newsroom(flood_story, () => {
    ann_hands_over(text_of([headline, twelve, river, bridge]))
    _ = open("Bob", "--from-saved")
    keys("Bob", "add {bridge}; pause")
    yield_turn(2)
    _ = open("Cy")
    keys("Cy", "write")
    yield_turn(3)
    _ = open("Di")
    expect run_command(from_turn(4, "save")).exit_code == 0
    expect story() == text_of([headline, twelve, river, bridge])
  })
}

test "a draft that can't be set aside is still carried" with scenarios {
  in_newsroom(flood_story, () => {
    ann_hands_over(text_of([headline, twelve, river, bridge]))
    file = ".flood.md.handover/turns/1/parked-2-base"
    scenarios.main_host().edit_disk((edit disk) => { disk.denied.push(file) })
    expect open("Bob", "--from-saved").exit_code() == 1 and parked().is_empty()
    _ = open("Cy")
    expect draft(3) == text_of([headline, twelve, river, bridge])
  })
}

// Has a turn that's opened with `--from-saved` leave the story as these paragraphs.
fn publish(name: Str, turn: Int, paragraphs: [Str]) {
  process = open(name, "--from-saved")
  write_file(draft_file(turn), text_of(paragraphs))
  keys(name, "exit 0")
  expect process.exit_code() == 0 and story() == text_of(paragraphs)
}

test "a parked paragraph doesn't return once it's been published and then changed or cut"
    with scenarios {
  in_newsroom(flood_story, () => {
    ann_hands_over(text_of([headline, twelve, river, arrest, bridge]))
    publish("Bob", 2, [headline, twelve, river, arrest])
    corrected: List<Str> =
      each([headline, twelve, river, "Police have arrested a man."], [headline, twelve, river])
    publish("Di", 3, corrected)

    expect open("Cy").stderr().contains("0 paragraphs were left out")
    expect draft(4) == text_of(corrected + [bridge]) and stranded().is_empty()
  })
}

test "a retracted paragraph doesn't displace the one that was put back" with scenarios {
  in_newsroom(flood_story, () => {
    ann_hands_over(text_of([headline, two, river, bridge]))
    publish("Bob", 2, [headline, two, river])
    if each(true, false) {
      publish("Di", 3, [headline, twelve, river])
    } else {
      write_file("flood.md", text_of([headline, twelve, river]))
      publish("Di", 3, [headline, twelve, river])
    }

    expect open("Cy").stderr().contains("0 paragraphs were left out")
    expect draft(4) == text_of([headline, twelve, river, bridge]) and stranded().is_empty()
  })
}

test "a parked draft doesn't cut a paragraph that a correction has put back" with scenarios {
  in_newsroom(flood_story, () => {
    cut: List<Str> = each([headline, river, twenty], [twenty, headline, river], [headline, river])
    ann_hands_over(text_of(cut))
    publish("Bob", 2, cut)
    publish("Di", 3, [headline, twelve, river])

    expect open("Cy").stderr().contains("0 paragraphs were left out")
    expect draft(4) == story() and stranded().is_empty()
  })
}

test "a parked draft doesn't move a paragraph that a correction has moved back" with scenarios {
  in_newsroom(flood_story, () => {
    ann_hands_over(text_of([twelve, headline, river, bridge]))
    publish("Bob", 2, [twelve, headline, river])
    publish("Di", 3, [headline, twelve, river])
    _ = open("Cy")
    expect draft(4) == text_of([headline, twelve, river, bridge])
  })
}

test "an unpublished replacement for a paragraph that was put back is left out" with scenarios {
  in_newsroom(flood_story, () => {
    ann_hands_over(text_of([headline, twenty, river, bridge]))
    publish("Bob", 2, [headline, river])
    publish("Di", 3, [headline, twelve, river])

    expect open("Cy").stderr().contains("1 paragraph was left out")
    expect draft(4) == text_of([headline, twelve, river, bridge]) and stranded() == [twenty]
  })
}

test "a paragraph that was put back, or a turn that never opened, spoils no other change"
    with scenarios {
  in_newsroom(flood_story, () => {
    drafted = "{headline}  \n\n\n{twenty}\n\n{river}"
    ann_hands_over(drafted)
    _ = open("Bob", "--from-saved")
    sleeper = open("Ed", "--from-saved")
    sleeper.signal(:stop)
    keys("Bob", "change town city; write; exit 0")
    _ = open("Di", "--from-saved --deadline 1s")
    wait(2s)
    keys("Di", "change city town; write; exit 0")

    _ = open("Cy")
    expect draft(3) is none and draft(5) == drafted
  })
}

test "a published paragraph doesn't return over an unsaved change to it, carried or parked"
    with scenarios {
  in_newsroom(flood_story, () => {
    ann_hands_over(text_of([headline, twelve, river, arrest, bridge]))
    publish("Bob", 2, [headline, twelve, river, arrest])
    _ = open("Di", "--from-saved")
    keys("Di", "change Smith Doe; write; exit 127")
    is_parked = each(true, false)
    if is_parked { publish("Ed", 4, [headline, twelve, river, arrest]) }

    expect open("Cy").stderr().contains("0 paragraphs were left out")
    expect draft(if is_parked { 5 } else { 4 })
      == text_of([headline, twelve, river, "Police have arrested John Doe.", bridge])
  })
}

test "a paragraph that's written again after it was cut does return" with scenarios {
  in_newsroom(flood_story, () => {
    ann_hands_over(text_of([headline, twelve, river, bridge]))
    publish("Bob", 2, [headline, twelve, river, arrest])
    publish("Di", 3, [headline, twelve, river])
    _ = open("Ed", "--from-saved")
    keys("Ed", "add {arrest}; write; exit 127")
    publish("Flo", 5, [headline, two, river])
    _ = open("Cy")
    expect draft(6) == text_of([headline, two, river, arrest, bridge])
  })
}

test "a draft stays parked while a turn that may have published it can't be read" with scenarios {
  in_newsroom(flood_story, () => {
    ann_hands_over(text_of([headline, twelve, river, arrest, bridge]))
    publish("Bob", 2, [headline, twelve, river, arrest])
    publish("Di", 3, [headline, twelve, river])

    file = ".flood.md.handover/turns/2/base"
    scenarios.main_host().edit_disk((edit disk) => { disk.denied.push(file) })
    expect open("Cy").stderr().contains("Ann's draft from turn 1 stays parked")
    expect draft(4) == story()

    keys("Cy", "exit 0")
    scenarios.main_host().edit_disk((edit disk) => disk.denied.clear())
    _ = open("Ed")
    expect draft(5) == text_of([headline, twelve, river, bridge]) and stranded().is_empty()
  })
}

const unhurt = "No injuries."
const stars = "* * *"
const districts: [Str] = [headline, "North", unhurt, "South", unhurt]

test "a repeat of a paragraph returns, though the original was corrected" with scenarios {
  in_newsroom(flood_story, () => {
    write_file("flood.md", text_of(districts))
    ann_hands_over(text_of(districts + ["East", unhurt]))
    corrected: List<Str> = [headline, "North", "Two hurt.", "South", unhurt]
    publish("Bob", 2, corrected)

    expect open("Cy").stderr().contains("0 paragraphs were left out")
    expect draft(3) == text_of(corrected + ["East", unhurt]) and stranded().is_empty()
  })
}

fn ann_adds_a_section() {
  write_file("flood.md", text_of([headline, twelve, stars, river]))
  ann_hands_over(text_of([headline, twelve, stars, river, stars, bridge]))
}

test "a repeat is left out, counted and listed if its words are gone" with scenarios {
  in_newsroom(flood_story, () => {
    ann_adds_a_section()
    publish("Bob", 2, [headline, river])

    expect open("Cy").stderr().contains("1 paragraph was left out")
    expect draft(3) == text_of([headline, river, bridge])
    expect stranded() == [stars] and desk().contains("by Ann in turn 1")
  })
}

test "such a repeat is listed under its writer, from the correction until it's dismissed or published"
    with scenarios {
  in_newsroom(flood_story, () => {
    ann_adds_a_section()
    _ = open("Ed")
    keys("Ed", "exit 0")
    publish("Bob", 3, [headline, river])
    expect stranded().sorted() == [stars, bridge] and desk().count("by Ann in turn 1") == 2

    _ = open("Cy")
    keys("Cy", "write; exit 0")
    expect stranded() == [stars] and desk().contains("by Ann in turn 1")

    if each(true, false) {
      dismiss(stars)
    } else {
      publish("Di", 5, [headline, stars, river, bridge])
      publish("Flo", 6, [headline, river, bridge])
    }

    expect stranded().is_empty()
  })
}

test "it's listed too if only an unsaved change has cut its words, carried or parked"
    with scenarios {
  in_newsroom(flood_story, () => {
    ann_adds_a_section()
    _ = open("Bob", "--from-saved")
    write_file(draft_file(2), text_of([headline, twelve, river]))
    yield_turn(2)
    if each(true, false) { publish("Di", 3, [headline, twelve, stars, river]) }

    expect open("Cy").stderr().contains("1 paragraph was left out") and stranded() == [stars]
    keys("Cy", "{each("write; exit 0", "exit 0", "exit 1")}")
    expect stranded().has(stars)
  })
}

test "a repeat that's left out with its change is counted and listed, like any other"
    with scenarios {
  in_newsroom(flood_story, () => {
    write_file("flood.md", text_of(districts + [river]))
    ann_hands_over(text_of(districts + ["East", unhurt]))
    publish("Bob", 2, districts + [bridge])

    expect open("Cy").stderr().contains("2 paragraphs were left out") and draft(3) == story()
    expect stranded() == ["East", unhurt]
    keys("Cy", "add {unhurt}; pause")
    expect stranded() == ["East"]
  })
}

test "the same words are counted and listed once, however often they're left out" with scenarios {
  in_newsroom(text_of([headline, stars, river]), () => {
    ann_hands_over(text_of([headline, stars, river, stars, bridge, stars, "Roads are shut."]))
    _ = open("Bob", "--from-saved --rank correction")
    keys("Bob", "replace {headline}; add {river}; write; exit 0")

    expect open("Cy").stderr().contains("1 paragraph was left out")
    expect draft(3) == text_of([headline, river, bridge, "Roads are shut."])
    expect stranded() == [stars] and desk().contains("by Ann in turn 1")
  })
}

test "a byte-order mark makes the desk list a headline, but doesn't mislead a merge"
    with scenarios {
  in_newsroom("\u{feff}{flood_story}", () => {
    ann_hands_over("\u{feff}BREAKING\n\n{flood_story}")
    expect stranded() == ["\u{feff}BREAKING", headline]
    _ = bob_corrects()

    expect open("Cy").stderr().contains("0 paragraphs were left out")
    expect draft(3) == text_of(["\u{feff}BREAKING", headline, two, river])
    expect stranded().is_empty()
  })
}

// With so few paragraphs, they're often repeated, moved, cut and put back.
type Word = flood | fire | storm | strike
type Version = List<Word> where 1 <= it.size <= 9

// A later turn leaves the story as it first was, as Ann drafted it, or as something else.
type Correction = first | drafted | other(Version)

data Timeline { first: Version, drafted: Version, corrections: List<Correction> }
  where 1 <= corrections.size <= 3

// The story as each later turn left it.
fn Timeline.later(self) -> List<List<Word>> {
  @corrections.map(correction => match correction {
    :first => copy @first
    :drafted => copy @drafted
    :other(version) => copy version
  })
}

fn names(words: [Word]) -> List<Str> { words.map(word => word.name) }

fn count(word: Word, words: [Word]) -> Int { words.count(other => other == word) }

// Parks Ann's draft, makes the corrections, and returns what Cy starts from and is told.
fn Timeline.play(self) -> (List<Word>, Text) {
  write_file("flood.md", text_of(names(@first)))
  ann_hands_over(text_of(names(@drafted)))
  for at, version in @later() { publish("Editor{at}", at + 2, names(version)) }
  cy = open("Cy")
  text = draft(@corrections.size + 2) else panic("he has the story")
  (text.words().map(name => Word.from_name(name) else panic("it's one of the words")), cy.stderr())
}

test "whatever the later turns did, resuming takes out nothing that they put in, or the reverse" (
  timeline: Timeline,
) with scenarios {
  set_time_limit(120s)
  in_newsroom(flood_story, () => {
    (resumed, _) = timeline.play()
    later = timeline.later()
    saved = later[later.size - 1]
    for word in Word.all {
      for version in later {
        expect count(word, resumed) >= count(word, saved) - count(word, version)
        if version.has(word) and not saved.has(word) { expect not resumed.has(word) }
      }
    }
  })
}

test "once a turn has published the whole draft, resuming it changes nothing" (drawn: Timeline)
    with scenarios {
  set_time_limit(120s)
  in_newsroom(flood_story, () => {
    timeline = Timeline { ..drawn, corrections: [:drafted] + drawn.corrections[1..] }
    (resumed, told) = timeline.play()
    saved = timeline.later()[timeline.corrections.size - 1]
    expect resumed == saved
    expect stranded().is_empty() and not told.contains("kept for review")
  })
}

test "a new paragraph that was published twice doesn't return where it was cut" with scenarios {
  in_newsroom(flood_story, () => {
    timeline = Timeline {
      first: [:flood],
      drafted: [:strike, :strike, :flood],
      corrections: [:drafted, :other([:strike])],
    }

    expect timeline.play().0 == [:strike]
  })
}

// A paragraph below the headline, what Ann adds after it, and what each of two turns does to it.
data Slot { word: Word, addition: Word?, fates: [Fate; 2] }
  where word is not :strike and addition is not some(:strike)

type Fate = kept | cut | reworded
type Slots = List<Slot> where 1 <= it.size <= 4

test "whatever words it has, each addition returns, or else is counted and listed" (slots: Slots)
    with scenarios {
  set_time_limit(120s)
  var first: List<Word> = [:flood], drafted = copy first, later = [copy first, copy first]
  for slot in slots {
    first.push(slot.word)
    drafted.push(slot.word)
    if slot.addition is some(word) { drafted.push(word) }
    for at, fate in slot.fates {
      if fate is not :cut {
        later[at].push(if fate is :kept { slot.word } else { :strike })
      }
    }
  }

  in_newsroom(flood_story, () => {
    timeline = Timeline { first, drafted, corrections: [:other(later[0]), :other(later[1])] }
    (resumed, told) = timeline.play()
    var lost = List<Text>()
    for word in Word.all {
      (added, saved) = (count(word, drafted) - count(word, first), count(word, later[1]))
      is_gone = first.has(word) and saved == 0
      expect count(word, resumed) == if is_gone { 0 } else { saved + added }
      if is_gone and added > 0 { lost.push(word.name) }
    }

    expect stranded().sorted() == lost.sorted()
    expect drafted == first or told.contains("handover: {lost.size} paragraph")
  })
}

test "wherever a save is killed, a paragraph that it published can be retracted" with scenarios {
  set_time_limit(120s)
  run_as_written()
  in_newsroom(flood_story, () => {
    ann_hands_over(text_of([headline, twelve, river, arrest]))
    keys("Ann", "exit 0")
    bob = open("Bob", "--from-saved")
    keys("Bob", "add {arrest}; write")
    bob.signal(:stop)
    _ = kill_at_each(150, from_turn(2, "save"))
    was_published = story().contains(arrest)
    bob.signal(:cont)
    keys("Bob", "exit 1")
    publish("Di", 3, [headline, two, river])
    _ = open("Cy")
    expect draft(4) == if was_published { story() } else { "{story()}\n{arrest}\n" }
    expect stranded().is_empty()
  })
}

// Leaves Ann's draft to be parked or, after a correction, to be resumed. Returns the command that
// does that, for an editor that quits at once.
fn set_up_opening() -> Text {
  ann_hands_over(text_of([headline, twelve, river, bridge]))
  keys("Ann", "exit 0")
  type_ahead("Cy", "exit 0")
  if each(true, false) { return "USER=Cy edit flood.md --from-saved" }
  _ = bob_corrects()
  "USER=Cy edit flood.md"
}

// Di cuts Ann's paragraph from her draft, so that Ed would see it if it were resumed again.
fn expect_resumed_once() {
  saved = story()
  type_ahead("Di", "change bridge road")
  di = open("Di", "--deadline 1s")
  wait(2s)
  keys("Di", "write; exit 0")
  expect di.exit_code() == 0 and story() == "{saved}\nThe road is closed.\n"

  _ = open("Ed")
  keys("Ed", "write; exit 0")
  expect not story().contains(bridge) and parked().is_empty() and stranded() == [bridge]
}

type Stop = killed | power_cut | suspended

fn stop_at_each_operation(how: Stop) {
  run_as_written()
  in_newsroom(flood_story, () => {
    cy = start_command(set_up_opening())
    (_, stopped) = suspend_at_each(
      450,
      () => cy.wait_for_exit(1h),
      () => match how {
        :killed => cy.signal(:kill)
        :power_cut => power_loss()
        :suspended => expect_resumed_once()
      },
    )

    if how is :suspended and stopped is not none {
      expect parked().is_empty() and stranded() == [bridge] and not story().contains(bridge)
    } else {
      expect_resumed_once()
    }
  })
}

test "wherever parking or resuming is killed, the draft comes back just once" with scenarios {
  set_time_limit(120s)
  stop_at_each_operation(:killed)
}

test "wherever the power is cut, a parked draft comes back just once" with scenarios {
  set_time_limit(120s)
  stop_at_each_operation(:power_cut)
}

test "wherever parking or resuming is suspended, the draft comes back just once" with scenarios {
  set_time_limit(120s)
  stop_at_each_operation(:suspended)
}

test "whatever fails in a resumption, the draft waits or is in the new one" with scenarios {
  set_time_limit(120s)
  in_newsroom(flood_story, () => {
    ann_hands_over(text_of([headline, twelve, river, bridge]))
    keys("Ann", "exit 0")
    _ = bob_corrects()
    type_ahead("Cy", "exit 0")
    _ = simulate(() => edit_as("Cy"))
    expect story() == text_of([headline, two, river]) and stranded() == [bridge]

    // The fault may be in the editor, which then exits with an error and so discards the draft.
    if desk().contains("Cy discarded their draft") {
      expect draft(3) == text_of([headline, two, river, bridge]) and parked().is_empty()
    } else {
      expect_resumed_once()
    }
  })
}
