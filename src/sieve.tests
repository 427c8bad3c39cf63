// Each word is a paragraph.
fn words(text: Str) -> List<Paragraph> { text.words().map(word => copy word.bytes) }

test "a paragraph that a later turn saved isn't stranded, even if it has been cut since" {
  var sieve = Sieve.new(words("lead"), [])
  expect sieve.sift(words("lead carried"), [], []).is_empty()
  expect sieve.sift(words("lead"), words("lead carried late"), []) == words("late")
}

test "a paragraph that was only in an earlier version is stranded when it's written again" {
  var sieve = Sieve.new(words("lead"), [])
  expect sieve.sift(words("lead"), words("lead again"), []) == words("again")
  expect sieve.sift(words("lead again"), words("lead again"), []).is_empty()
}
