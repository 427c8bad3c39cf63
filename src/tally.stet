// Counts how often each paragraph occurs in a text.
import ./paragraphs { Paragraph }

// A number for each paragraph, which starts as how often it occurs.
pub type Tally { counts: Map<Paragraph, Int> = Map() }

pub fn Tally.new() -> Tally { Tally {} }

pub fn Tally.of(paragraphs: [Paragraph]) -> Tally {
  claim every paragraph: Paragraph {
    result.count(paragraph) == paragraphs.count(other => other == paragraph)
  }

  var tally = Tally {}
  for paragraph in paragraphs { tally.add(paragraph) }
  tally
}

pub fn Tally.count(self, paragraph: Paragraph) -> Int { @counts.get(paragraph) else 0 }

pub fn Tally.add(edit self, paragraph: Paragraph) { @counts.increment(paragraph) }

// Returns false if there's none left.
pub fn Tally.use_one(edit self, paragraph: Paragraph) -> Bool {
  if @count(paragraph) <= 0 { return false }
  @counts[paragraph] -= 1
  true
}

// What's left of the text once each paragraph of `base` has been matched with one of its own.
pub fn surplus(base: [Paragraph], text: [Paragraph]) -> List<Paragraph> {
  var unmatched = Tally.of(base)
  text.filter(paragraph => not unmatched.use_one(paragraph))
}

// The part of that surplus whose words `base` has.
pub fn repeats_of(base: [Paragraph], text: [Paragraph]) -> List<Paragraph> {
  extra = surplus(base, text)
  if extra.is_empty() { return [] }
  known = Set.of(base)
  extra.filter(paragraph => known.has(paragraph))
}

expect surplus([['a'], ['b']], [['a'], ['x'], ['a']]) == [['x'], ['a']]
expect repeats_of([['a'], ['b']], [['a'], ['x'], ['a'], ['x']]) == [['a']]
