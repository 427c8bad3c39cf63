// Runs the real main beside a plain model of NOTES.md, which has no files, locks or clock. It uses
// the real merge, which merge.tests compares with a model of its own.
import server/scenarios { HostProcess, power_loss, run_command, wait, write_file }
import ./history { History }
import ./merge { merge }
import ./newsroom {
  Keyboards, Typed, delete_hidden_folder, dismissal, draft, from_turn, in_newsroom, keys, open,
  story, stranded,
}
import ./parcel { Parcel }
import ./roster { Rank }

with Keyboards = Typed.new()

// With so few paragraphs, different turns often write the same one.
type Word = flood | fire | storm | strike

// Picks one of the sessions that are running, counting from the latest to have begun its turn.
type Pick = Int where 0 <= it < 3

type Action =
  | arrive(Rank)
  | arrive_from_saved(Rank)
  | write(Pick, Word, Word)
  | type_in(Pick, Word, Word)
  | write_nothing(Pick)
  | save(Pick)
  | hold(Pick)
  | yield_story(Pick)
  | quit(Pick)
  | give_up(Pick)
  | kill(Pick)
  | withdraw(Pick)
  | run_out_of_time
  | change_from_outside(Word)
  | power_cut
  | delete_folder
  | dismiss_all

// A session lasts less than a minute for each of these, so nobody counts as away.
type Actions = List<Action> where it.size <= 24

data Waiter { name: Text, rank: Rank, from_saved: Bool, process: HostProcess }

data ModelParked { at: Int, base: List<Word>, text: List<Word>, has_warning: Bool }

// The draft of turn `at` had it, when the story had `in_story` copies.
data LostRepeat { at: Int, word: Word, in_story: Int }

data ModelTurn {
  owner: Waiter,
  base: List<Word>,
  draft: List<Word>,
  typed: List<Word>? = none,  // What's in the editor, if it has changed since it was written.
  kept: List<List<Word>> = [],
  late: List<Word> = [],
  given_repeats: List<Word> = [],   // The repeats that it started with.
  left_out: List<LostRepeat> = [],  // Those that the drafts it resumed had, and it didn't get.
  reviewed: List<Word> = [],
  unlisted: List<Word> = [],  // What the turn was given by the last one, which isn't its to list.
  handed_over: List<Word>? = none,  // The draft as it was when the story was yielded or taken.
  warned_of: List<Word>? = none,  // The carried draft, if it came with a warning to check it.
  only_typed: List<List<Word>> = [],  // Texts that it was given or handed on as someone's typing.
  resumed: List<Word>? = none,  // What it started from, if that was resumed and is still unwritten.
  was_cut_off: Bool = false,
  has_written: Bool = false,
  has_hold: Bool = false,  // No turn lasts long enough for it to run out.
  is_running: Bool = true,
}

fn ModelTurn.unsaved(self) -> List<Word> { copy (@typed else @draft) }

fn ModelTurn.record_write(edit self) {
  @has_written = true
  if @handed_over is none { @resumed = none }
}

fn ModelTurn.has(self, word: Word) -> Bool { @draft.has(word) or @unsaved().has(word) }

// Turns are named by their index, which is one less than their number.
data Model {
  story: List<Word> = [:flood],
  turns: List<ModelTurn> = [],
  holder: Int? = none,
  to_carry: Int? = none,
  parked: List<ModelParked> = [],
  queue: List<Waiter> = [],
  arrivals: Int = 0,
  old_commands: List<Text> = [],  // What the editors from before a deletion could still run.
  dismissed: List<Word> = [],     // Nobody has written these since the desk dismissed them.
}

fn text_of(words: [Word]) -> Text { words.map(word => "{word.name}\n").join("\n") }

fn paragraphs_of(words: [Word]) -> List<List<u8>> { words.map(word => copy word.name.bytes) }

fn words_of(text: [u8]) -> List<Word> {
  text.utf8_lossy().words().map(name => Word.from_name(name) else panic("it's one of the words"))
}

fn count(word: Word, words: [Word]) -> Int { words.count(other => other == word) }

fn has_repeat(word: Word, text: [Word], base: [Word]) -> Bool {
  count(word, text) > count(word, base) > 0
}

fn Model.merged(self, parked: ModelParked, present: [Word]) -> List<Word> {
  var retracted = Set<List<u8>>()
  for word in parked.text {
    was_published = @turns[parked.at + 1..].any(turn => turn.base.has(word))
    is_gone = not @story.has(word) or not present.has(word)
    if was_published and is_gone and not parked.base.has(word) { retracted.add(word.name.bytes) }
  }

  history = @history_of(parked)
  (current, target) = (text_of(@story), text_of(present))
  expect history.retracted(current.bytes, target.bytes) == retracted
  words_of(merge(history, current.bytes, target.bytes).text)
}

fn Model.history_of(self, parked: ModelParked) -> History {
  var history = History.new(Parcel {
    text: text_of(parked.text).into_bytes(),
    base: text_of(parked.base).into_bytes(),
  })

  for turn in @turns[parked.at + 1..] { history.add(paragraphs_of(turn.base)) }
  history
}

fn Model.lost_repeats(
  self,
  parked: ModelParked,
  present: [Word],
  merged: [Word],
) -> List<LostRepeat> {
  lost = @history_of(parked).lost_repeats(text_of(present).bytes, text_of(merged).bytes)
  words_of(lost.join(" "))
    .map(word => LostRepeat { at: parked.at, word, in_story: count(word, @story) })
}

fn Model.arrive(edit self, rank: Rank, deadline: Str, from_saved: Bool = false) {
  @arrivals += 1
  name = "Colleague{@arrivals}"
  option = if from_saved { "--from-saved" } else { "" }
  @queue.push(Waiter {
    name,
    rank,
    from_saved,
    process: open(name, "--rank {rank.name} --deadline {deadline} --idle 1h {option}"),
  })

  @queue.sort_by(waiter => waiter.rank is :routine)
}

fn Model.serve_next(edit self) {
  if @holder is not none or @queue.is_empty() { return }
  var text = copy @story, warned_of: List<Word>? = none, only_typed = List<List<Word>>()
  var resumed: List<Word>? = none, left_out = List<LostRepeat>()
  if @to_carry is some(at) {
    last = copy (@turns[at].handed_over else @turns[at].unsaved())
    if last != @turns[at].base {
      if @turns[at].base == @story and not last.is_empty() {
        text = last
        is_typed = @turns[at].handed_over is none and @turns[at].typed is not none
        if is_typed or @turns[at].only_typed.has(last) { only_typed.push(last) }
        is_cut_short = @turns[at].was_cut_off and @turns[at].handed_over is none
        if is_cut_short or @turns[at].warned_of == last { warned_of = last }
        if @turns[at].resumed == last { resumed = last }
        if @queue[0].from_saved {
          @parked.push(ModelParked {
            at,
            base: @story,
            text: last,
            has_warning: warned_of is not none,
          })
        }
      }

      @turns[at].kept.push(last)
    }
  }

  if @queue[0].from_saved {
    (text, warned_of, only_typed, resumed) = (@story, none, [], none)
  } else if not @parked.is_empty() {
    for parked in reverse @parked {
      merged = @merged(parked, text)
      left_out += @lost_repeats(parked, text, merged)
      text = merged
    }

    if warned_of is not none or @parked.any(parked => parked.has_warning) { warned_of = text }
    only_typed = []
    resumed = text
    @parked.clear()
  }

  @holder = @turns.size
  @to_carry = @turns.size
  unlisted = text.filter(word => not @story.has(word))
  @turns.push(ModelTurn {
    owner: @queue.remove(0),
    base: @story,
    draft: text,
    unlisted,
    given_repeats: text.filter(word => has_repeat(word, text, @story)),
    left_out,
    warned_of,
    only_typed,
    resumed,
  })
}

fn Model.keep(edit self, at: Int) { @turns[at].kept.push(copy @turns[at].draft) }

// A former holder leaves her text for 10 seconds before she changes it, so the desk keeps it.
fn Model.leave_alone_if_late(edit self, at: Int) {
  if @holder == at { return }
  wait(10s)
  @turns[at].late += @turns[at].draft + @turns[at].unsaved()
}

fn Model.hand_over(edit self, at: Int) {
  @holder = none
  @turns[at].handed_over = @turns[at].unsaved()
  if @turns[at].typed is some(typed) { @turns[at].only_typed.push(typed) }
  @turns[at].kept.push(@turns[at].unsaved())
}

// Returns the exit code.
fn Model.save(edit self, at: Int) -> Int {
  if @holder == at and @turns[at].draft == @turns[at].base { return 0 }
  if @holder == at and not @turns[at].has_written and not @turns[at].only_typed.is_empty() {
    return 0
  }

  if @holder == at and @turns[at].resumed is not none { return 0 }
  if @holder != at or @story != @turns[at].base {
    @keep(at)
    return if @holder == at { 1 } else { 3 }
  }

  if @turns[at].draft.is_empty() { return 1 }
  @story = @turns[at].draft
  @turns[at].base = @story
  0
}

fn Model.end_session(edit self, at: Int) {
  @turns[at].is_running = false
  if @holder == at { @holder = none }
}

fn Model.cut_off(edit self, at: Int) {
  if @turns[at].is_running { @turns[at].was_cut_off = true }
  @end_session(at)
}

fn Model.running(self, pick: Pick) -> Int? {
  var running = List<Int>()
  for at, turn in reverse @turns {
    if turn.is_running { running.push(at) }
  }

  if running.is_empty() { none } else { running[pick % running.size] }
}

// Does the action both for real and in the model.
fn Model.act(edit self, action: Action) {
  match action {
    :arrive(rank) => @arrive(rank, "1h")
    :arrive_from_saved(rank) => @arrive(rank, "1h", from_saved: true)
    :write(pick, first, second) => if @running(pick) is some(at) {
      @leave_alone_if_late(at)
      keys(@turns[at].owner.name, "replace {first.name}; add {second.name}; write")
      @turns[at].draft = [first, second]
      @turns[at].typed = none
      @turns[at].record_write()
      @dismissed.retain(word => word != first and word != second)
    }
    :type_in(pick, first, second) => if @running(pick) is some(at) {
      @leave_alone_if_late(at)
      keys(@turns[at].owner.name, "replace {first.name}; add {second.name}; pause")
      @turns[at].typed = [first, second]
      @dismissed.retain(word => word != first and word != second)
    }
    :write_nothing(pick) => if @running(pick) is some(at) {
      @leave_alone_if_late(at)
      keys(@turns[at].owner.name, "clear; write")
      @turns[at].draft = []
      @turns[at].typed = none
      @turns[at].record_write()
    }
    :save(pick) => if @running(pick) is some(at) {
      code = @save(at)
      expect run_command(from_turn(at + 1, "save")).exit_code == code
    }
    :hold(pick) => if @running(pick) is some(at) {
      code = run_command(from_turn(at + 1, "hold 15m")).exit_code
      expect code == if @holder == at { 0 } else { 3 }
      if @holder == at { @turns[at].has_hold = true }
    }
    :yield_story(pick) => if @running(pick) is some(at) {
      expect run_command(from_turn(at + 1, "yield")).exit_code == if @holder == at { 0 } else { 3 }
      if @holder == at { @hand_over(at) }
    }
    :quit(pick) => if @running(pick) is some(at) {
      keys(@turns[at].owner.name, "exit 0")
      if @holder == at { @turns[at].typed = none }
      code = if @turns[at].has_written { @save(at) } else { 0 }
      expect @turns[at].owner.process.exit_code() == code
      @end_session(at)
    }
    :give_up(pick) => if @running(pick) is some(at) {
      keys(@turns[at].owner.name, "exit 1")
      if @holder == at {
        @to_carry = none
        @turns[at].typed = none
      }

      @keep(at)
      @end_session(at)
    }
    :kill(pick) => if @running(pick) is some(at) {
      @turns[at].owner.process.signal(:kill)
      @cut_off(at)
    }
    :withdraw(pick) => if pick < @queue.size { @queue.remove(pick).process.signal(:int) }
    :run_out_of_time => if @holder is some(at) {
      @turns[at].owner.process.signal(:stop)
      @arrive(:routine, "1s")
      wait(if @turns[at].has_hold { 31200ms } else { 1200ms })
      @hand_over(at)

      // If the story went to someone ahead, that short deadline would soon end their turn too.
      if @queue.size > 1 { @queue.remove(@queue.size - 1).process.signal(:int) }
      @turns[at].owner.process.signal(:cont)
    }
    :change_from_outside(word) => {
      @story = [word]
      @dismissed.retain(other => other != word)
      write_file("flood.md", text_of(@story))
    }
    :power_cut => {
      power_loss()
      @queue.clear()
      for at in 0..@turns.size { @cut_off(at) }
    }
    :delete_folder => {
      for at in 0..@turns.size {
        @old_commands.push(from_turn(at + 1, if at % 2 == 0 { "save" } else { "yield" }))
      }

      // A holder who loses the turn partway through this waits half a second for their draft.
      delete_hidden_folder()
      wait(1s)
      for waiter in @queue { expect waiter.process.exit_code() == 3 }
      for turn in @turns.filter(turn => turn.is_running) {
        expect turn.owner.process.exit_code() is none
        expect turn.owner.process.stderr().contains("Keep your text elsewhere")
      }

      self = Model { story: @story, arrivals: @arrivals, old_commands: @old_commands }
    }
    :dismiss_all => for word in Word.all {
      turns = @stranded_in(word)
      code = run_command(dismissal(word.name)).exit_code
      expect code == if turns.is_empty() { 1 } else { 0 }
      for at in turns { @turns[at].reviewed.push(word) }
      if code == 0 { @dismissed.push(word) }
    }
  }

  wait(1s)  // A new holder gives an empty draft half a second to be written.
  @serve_next()
}

fn Model.stranded_in(self, word: Word) -> List<Int> {
  var found = @lost_in(word)
  if not @story.has(word) and not (@holder is some(at) and @turns[at].has(word)) {
    for at, turn in @turns {
      is_kept = turn.kept.any(text => text.has(word)) or turn.late.has(word)
      was_written = (turn.has(word) or is_kept) and not turn.unlisted.has(word)
      if was_written and not @turns[at..].any(later => later.base.has(word)) { found.push(at) }
    }
  }

  found.filter(at => not @turns[at].reviewed.has(word)).sorted()
}

// The turns that wrote a repeat which was left out, or is parked with its words gone.
fn Model.lost_in(self, word: Word) -> List<Int> {
  if @holder is some(at)
      and max(count(word, @turns[at].draft), count(word, @turns[at].unsaved()))
        > count(word, @story) {
    return []
  }

  var lost = @parked
    .flat_map(parked => @lost_repeats(parked, @story, @story))
    .filter(waiting => waiting.in_story == 0)
  for at, turn in @turns {
    since = @turns[at..].map(later => count(word, later.base)) + [count(word, @story)]
    lost += turn.left_out.filter(left => ([left.in_story] + since).reversed().is_sorted())
  }

  lost.filter(left => left.word == word).map(left => {
    @turns[..left.at + 1].find_last_where(turn => {
      (turn.kept + [turn.draft, turn.unsaved()]).any(text => has_repeat(word, text, turn.base))
        and not turn.given_repeats.has(word)
    }) else left.at
  })
}

// Each stranded paragraph with the first turn that it's stranded in, as in "fire 2", sorted.
fn Model.stranded(self) -> List<Text> {
  Word.all.filter_map(word => "{word.name} {(try @stranded_in(word).first()) + 1}").sorted()
}

fn Model.compare(self) {
  for command in @old_commands.first_items(2) { expect run_command(command).exit_code == 3 }
  expect story() == text_of(@story) and draft(@turns.size + 1) is none
  for at, turn in @turns {
    expect draft(at + 1) == text_of(turn.draft)
    expect turn.owner.process.stderr().contains("check how it ends") == (turn.warned_of is not none)
  }

  desk = run_command("desk flood.md")
  expect desk.exit_code == 0
  lines = desk.stdout.lines()
  status = if @holder is some(at) { "{@turns[at].owner.name} has it" } else { "free" }
  expect lines[0].starts_with("flood.md: {status}")

  expect lines.any(line => line.starts_with("  hold: "))
    == (@holder is some(at) and @turns[at].has_hold)

  var waiting = List<Text>(), stranded = List<Text>()
  for at, line in lines {
    match line.words().list() {
      ["waiting", _, name, ..] => waiting.push(name)
      ["stranded", _, "by", _, "in", "turn", number] => {
        stranded.push("{lines[at + 1].trim_prefix("    | ")} {number.trim_suffix(":")}")
      }
      else => {}
    }
  }

  expect waiting == @queue.map(waiter => waiter.name) and stranded.sorted() == @stranded()
  expect lines.filter_map(line => copy line.strip_prefix("  parked: "))
    == @parked.map(parked => "{@turns[parked.at].owner.name}'s draft from turn {parked.at + 1}")
  for word in @dismissed { expect not lines.has("    | {word.name}") }
}

fn play(actions: [Action]) {
  in_newsroom("flood\n", () => {
    var model = Model {}
    for action in actions {
      // Most actions need a holder, but a late write or a dismissal can find the story free.
      is_late_write =
        action is :write(pick, _, _) | :type_in(pick, _, _) and model.running(pick) is not none
      needs_holder = not is_late_write and action is not :dismiss_all | :arrive_from_saved(_)
      if model.holder is none and needs_holder { model.act(:arrive(:routine)) }
      model.act(action)
      model.compare()
    }
  })
}

test "the story, the drafts and the desk agree with a plain model" (actions: Actions)
    with scenarios {
  set_time_limit(120s)
  play(actions)
}

// Generated runs seldom get this far.
test "they agree however two turns end, with a dismissal between them" with scenarios {
  set_time_limit(120s)
  endings: List<Action> = [
    :yield_story(0),
    :quit(0),
    :give_up(0),
    :kill(0),
    :run_out_of_time,
    :power_cut,
    :delete_folder,
  ]
  second_turn: List<Action> = each(
    [],
    [:write(0, :fire, :strike)],
    [:type_in(0, :fire, :strike)],
    [:write_nothing(0)],
    [:change_from_outside(:storm)],
  )
  play(
    [:write(0, :fire, :storm), each(endings), :dismiss_all, :arrive(:routine)]
      + second_turn
      + [each(endings), :arrive(:routine)]
  )
}

test "they agree however a draft is parked, and whatever the parking turn does" with scenarios {
  set_time_limit(120s)
  first_turn: List<Action> = each(
    [:write(0, :flood, :fire), :yield_story(0)],
    [:type_in(0, :flood, :fire), :run_out_of_time, :quit(0)],
    [:write(0, :fire, :storm), :power_cut],
  )
  second_turn: List<Action> = each(
    [],
    [:write(0, :strike, :flood)],
    [:type_in(0, :storm, :strike)],
    [:change_from_outside(:storm)],
  )
  endings: List<Action> = [:yield_story(0), :quit(0), :give_up(0), :power_cut]
  next: List<Action> = each([], [:arrive_from_saved(:routine), :quit(0)])
  play(
    first_turn
      + [:arrive_from_saved(:correction)]
      + second_turn
      + [each(endings)]
      + next
      + [:arrive(:routine), :save(0), :yield_story(0), :arrive(:routine), :save(0)]
  )
}

test "they agree however a parked paragraph is published and taken back" with scenarios {
  set_time_limit(120s)
  published: List<Action> = each([:quit(0)], [:save(0), :give_up(0)], [:yield_story(0)])
  taken_back: List<Action> = each(
    [:write(0, :flood, :strike), :quit(0)],
    [:write(0, :flood, :strike), :yield_story(0)],
    [:change_from_outside(:flood), :quit(0)],
    [:quit(0)],
  )
  play(
    [:write(0, :fire, :storm), :yield_story(0)]
      + [:arrive_from_saved(:routine), :write(0, :flood, :fire)]
      + published
      + [:arrive_from_saved(:correction)]
      + taken_back
      + [:arrive(:routine)]
  )
}

test "they agree however a repeat's words are cut, and whoever had it since" with scenarios {
  set_time_limit(120s)
  carried: List<Action> = each([], [:arrive(:routine), :quit(0)])
  cut: List<Action> = each([:quit(0)], [:yield_story(0)])
  then: List<Action> = each([:dismiss_all], [:write(0, :flood, :fire), :quit(0)], [:give_up(0)])
  play(
    [:write(0, :flood, :flood), :yield_story(0)]
      + carried
      + [:arrive_from_saved(:correction), :write(0, :storm, :strike)]
      + cut
      + [:arrive(:routine)]
      + then
      + [:write(0, :storm, :fire), :quit(0)]
  )
}

test "a holder is told of a deletion that's slow enough to end their turn first" with scenarios {
  play([
    :run_out_of_time,
    :run_out_of_time,
    :power_cut,
    :power_cut,
    :run_out_of_time,
    :arrive_from_saved(:routine),
    :delete_folder,
  ])
}
