import ./paragraphs { Paragraph }

// A number for each paragraph, which starts as how many copies of it there are.
pub type Tally { counts: Map<Paragraph, Int> = Map() }

pub fn Tally.new() -> Tally { Tally {} }

pub fn Tally.of(paragraphs: [Paragraph]) -> Tally {
  claim every paragraph: Paragraph {
    result.count(paragraph) == paragraphs.count(other => other == paragraph)
  }

  var tally = Tally {}
  for paragraph in paragraphs { tally.add(paragraph) }
  tally
}

// How many more copies of each paragraph the text has than `base`.
pub fn Tally.beyond(base: [Paragraph], text: [Paragraph]) -> Tally {
  var tally = Tally.of(text)
  for paragraph in base { _ = tally.use_one(paragraph) }
  tally
}

pub fn Tally.count(self, paragraph: Paragraph) -> Int { @counts.get(paragraph) else 0 }

pub fn Tally.add(edit self, paragraph: Paragraph) { @counts.increment(paragraph) }

// Returns false if there's none left.
pub fn Tally.use_one(edit self, paragraph: Paragraph) -> Bool {
  if @count(paragraph) <= 0 { return false }
  @counts[paragraph] -= 1
  true
}

// The text's copies of the paragraphs in `base`, beyond as many as that has.
pub fn repeated(base: [Paragraph], text: [Paragraph]) -> List<Paragraph> {
  had = Tally.of(base)
  var unmatched = copy had
  text.filter(paragraph => had.count(paragraph) > 0 and not unmatched.use_one(paragraph))
}
