// The desk's view: who has each story, who is waiting, and what has been stranded. It changes
// nothing, and waits for nobody.
import io
import printf { replace_control_chars }
import ./messages { say }
import ./outcome { Outcome }
import ./paragraphs { Paragraph }
import ./roster { Millis, Roster }
import ./story { Story, StoryName, is_known, story_names }
import ./stranded { Stranded }
import ./takeover

// Shows the named stories, or all of them if there are no names.
pub fn show(desk: io.Folder, names: [StoryName]) -> Outcome {
  var outcome = Outcome.done
  for name in if names.is_empty() { story_names(desk) } else { copy names } {
    problems = show_story(desk, name) catch e { ["{e}"] }
    for problem in problems {
      say("{name}: {problem}")
      outcome = :failed
    }
  }

  outcome
}

// Returns a message for each draft that couldn't be read.
fn show_story(desk: io.Folder, name: StoryName) -> List<Text> {
  if not is_known(desk, name) { fail desk.error(name, :missing) }
  story = Story.open(desk, name) else {
    print(roster_lines(name, Roster.new(), takeover.now()))
    return []
  }

  roster = takeover.living_roster(story)
  print(roster_lines(name, roster, takeover.now()))

  findings = stranded.find(story, roster)
  print(stranded_lines(findings.found))
  findings.problems
}

// Names and drafts come from other people, so they aren't allowed to control the terminal.
fn print(lines: [Text]) {
  for line in lines {
    Console.print(replace_control_chars(line.replace("\t", "    ")))
  }
}

fn roster_lines(name: Str, roster: Roster, now: Millis) -> List<Text> {
  status = match roster.seat {
    :unused => "free"
    :held(holder) => "{holder.who.name} has it ({holder.who.rank.name}, turn {holder.turn}, for {span(now - holder.since)})"
    :released(former, ending) => "free, since {former.who.name} {ending.told} (turn {former.turn})"
  }

  var lines: List<Text> = ["{name}: {status}"]
  if roster.holder()?.hold_at(now) is some(hold) {
    lines.push("  hold: {span(hold.until - now)} left")
  }

  if roster.due(now) is some(due) { lines.push("  next deadline in {span(due - now)}") }
  for place, request in roster.queue {
    plea = if request.moment_asked is none { "" } else { ", asked to wait a moment" }
    lines.push("  waiting {place + 1}: {request.who.name} ({request.who.rank.name}{plea})")
  }

  for parked in roster.parked { lines.push("  parked: {parked.title()}") }
  lines
}

// A paragraph that's stranded in several turns is shown once, under the first.
fn stranded_lines(found: [Stranded]) -> List<Text> {
  var lines = List<Text>(), shown = Set<Paragraph>()
  for Stranded { turn, author, paragraph } in found {
    if not shown.add(paragraph) { continue }
    lines.push("  stranded {paragraphs.label(paragraph)}, by {author} in turn {turn}:")
    for line in paragraph.split('\n') { lines.push("    | {line.utf8_lossy()}") }
  }

  lines
}

// A time that has run out shows as 0s.
fn span(millis: Int) -> Text {
  seconds = max(millis, 0) / 1000
  if seconds < 120 { return "{seconds}s" }
  if seconds < 2 * 3600 { "{seconds / 60}m" } else { "{seconds / 3600}h" }
}

expect [-5, 119_999, 120_000, 7_200_000].map(span) == ["0s", "119s", "2m", "2h"]
