// Finds what a draft does to `base`, the version that it grew from, and which of that another text
// does too. It uses no ports.
//
// A *place* is a paragraph's index. A *repeat* is a paragraph that the draft adds, and whose words
// it has elsewhere too. So a repeat has to be known by its place.
import diff
import ./paragraphs { Paragraph, without }
import ./tally { Tally, surplus }

// A run of neighbouring paragraphs: base[from..to] became text[new_from..new_to].
pub data Change { from: Int, to: Int, new_from: Int, new_to: Int }

pub fn changes(base: [Paragraph], text: [Paragraph]) -> List<Change> {
  var found = List<Change>(), from = 0, new_from = 0
  for item in diff.items(base, text) + [:same(base.size, text.size)] {
    :same(to, new_to) = item else continue
    if from < to or new_from < new_to { found.push(Change { from, to, new_from, new_to }) }
    from = to + 1
    new_from = new_to + 1
  }

  found
}

// Returns the places in `base` of the paragraphs that these changes remove, replace or move.
fn removals(made: [Change]) -> List<Int> {
  var places = List<Int>()
  for change in made {
    for at in change.from..change.to { places.push(at) }
  }

  places
}

// Returns the places in `base` of those that are moved. `made` has the text's changes.
pub fn moves(base: [Paragraph], text: [Paragraph], made: [Change]) -> List<Int> {
  added = Set.of(made.flat_map(change => copy text[change.new_from..change.new_to]))
  removals(made).filter(at => added.has(base[at]))
}

// Returns the places in the draft of its repeats. If it has moved the same words too, there's no
// telling which that is, so both are there.
pub fn repeats_in(base: [Paragraph], draft: [Paragraph]) -> List<Int> {
  has = Tally.of(draft)
  words = Set.of(surplus(base, draft).filter(paragraph => has.count(paragraph) > 1))
  var places = List<Int>()
  if words.is_empty() { return places }
  for change in changes(base, draft) {
    for at in change.new_from..change.new_to {
      if words.has(draft[at]) { places.push(at) }
    }
  }

  places
}

pub type Edits {
  pub readonly base: List<Paragraph>,
  pub readonly draft: List<Paragraph>,
  pub readonly own_changes: List<Change>,
  pub readonly new: Set<Paragraph>,  // The draft's paragraphs whose words `base` doesn't have.
  pub readonly repeats: List<Int>,   // These are places in the draft, and the next two in `base`.
  removed: List<Int>,
  moved: Set<Int>,
}

pub fn Edits.of(take base: List<Paragraph>, take draft: List<Paragraph>) -> Edits {
  made = changes(base, draft)
  (removed, moved) = (removals(made), Set.of(moves(base, draft, made)))
  repeats = repeats_in(base, draft)
  new = Set.of(without(draft, base))
  Edits { base, draft, own_changes: made, new, repeats, removed, moved }
}

// Returns the places in `base` that the draft takes out and the text is without, or that both move.
pub fn Edits.removals_shared_by(self, text: [Paragraph]) -> List<Int> {
  if @removed.is_empty() { return [] }
  cut = lacking(@removed, @base, text)
  if @moved.is_empty() { return cut }
  cut + removals(changes(@base, text)).filter(at => @moved.has(at))
}

// Returns those of the `places` in `base` whose paragraphs the text is without. One that it has
// moved doesn't count, and nor does another with the same words.
fn lacking(places: [Int], base: [Paragraph], text: [Paragraph]) -> List<Int> {
  require every at in places { 0 <= at < base.size }
  claim every at in places { text.has(base[at]) or result.has(at) }
  claim every at in result {
    places.has(at) and occurrences(base[at], text) < occurrences(base[at], base)
  }

  (had, has) = (Tally.of(base), Tally.of(text))
  fewer = places.filter(at => has.count(base[at]) < had.count(base[at]))
  if fewer.all(at => has.count(base[at]) == 0) { return fewer }
  removed = Set.of(removals(changes(base, text)))
  fewer.filter(at => has.count(base[at]) == 0 or removed.has(at))
}

spec fn occurrences(paragraph: Paragraph, text: [Paragraph]) -> Int {
  text.count(other => other == paragraph)
}

// Returns the places of the draft's repeats that the text has added too. It has if it newly has
// those words after the same paragraph, or else if it has one to spare.
pub fn Edits.repeats_shared_by(self, text: [Paragraph]) -> List<Int> {
  if @repeats.is_empty() { return [] }
  var pairs = Tally.new()
  for change in changes(@base, text).filter(change => change.new_from < change.new_to) {
    for at in change.new_from..min(change.new_to + 1, text.size) {
      pairs.add(with_previous(text, at))
    }
  }

  var unfound = Tally.of(surplus(@base, @draft)), spare = Tally.of(surplus(@base, text))
  var found = List<Int>(), others = List<Int>()
  for at in @repeats {
    if pairs.use_one(with_previous(@draft, at)) and unfound.use_one(@draft[at]) {
      found.push(at)
      _ = spare.use_one(@draft[at])
    } else {
      others.push(at)
    }
  }

  found + others.reversed().filter(at => spare.use_one(@draft[at]) and unfound.use_one(@draft[at]))
}

fn with_previous(text: [Paragraph], at: Int) -> List<u8> {
  text[max(at - 1, 0)..at + 1].join("\n\n")
}
