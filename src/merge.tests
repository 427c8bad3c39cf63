import ./parcel { Parcel }

// Each character is a paragraph.
fn text_of(letters: Str) -> Text { letters.char_list().map(letter => "{letter}\n").join("\n") }

fn split_of(letters: Str) -> List<Paragraph> { split_skipping_bom(text_of(letters).bytes) }

fn history_of(base: Str, draft: Str) -> History {
  History.new(Parcel { text: draft.bytes, base: base.bytes })
}

fn merged_text(history: History, present: Str) -> Text {
  // The story is empty, so every new paragraph that was published is retracted.
  merge(history, "", present.bytes).text.utf8_lossy()
}

// `between` is the story as a turn left it, before the present text.
fn merged(base: Str, draft: Str, present: Str, retracted: Str = "", between: Str? = none) -> Text {
  var history = history_of(text_of(base), text_of(draft))
  history.add(split_of(between else base))
  history.published_new = Set.of(split_of(retracted))
  text = merged_text(history, text_of(present))
  letters = text.replace("\n", "")
  expect text == text_of(letters)
  letters
}

test "changes that only adjoin don't clash" {
  expect merged("abc", "Abxc", "aBc") == "ABxc"
  expect merged("abc", "aBc", "axbyc") == "axByc"
  expect merged("abc", "bc", "ac") == "c"
}

test "a change is left out whole if the present text changed any of it, or added within it" {
  expect merged("abc", "aBcx", "aYc") == "aYcx"
  expect merged("abc", "ABc", "aYc") == "aYc"
  expect merged("abc", "c", "aybc") == "aybc"
  expect merged("abc", "aBxc", "aBc") == "aBc"
}

test "an addition follows what it followed, or whatever replaced that" {
  expect merged("abc", "abxc", "aYZc") == "aYZxc"
  expect merged("abc", "abxc", "ac") == "axc"
  expect merged("abc", "axbc", "aYc") == "axYc"
  expect merged("abc", "axbc", "YZc") == "YZxc"
  expect merged("abc", "xabc", "Ybc") == "xYbc"
  expect merged("abc", "xabcz", "wabcy") == "wxabcyz"
  expect merged("", "x", "y") == "yx"
}

test "a paragraph that both added appears once" {
  expect merged("ab", "abxy", "abx") == "abxy"
  expect merged("ab", "abx", "xab") == "xab"
}

test "a paragraph that the present text has dropped doesn't come back" {
  expect merged("abcd", "acdb", "aBcd") == "aBcd"
  expect merged("abcd", "abcdb", "acd") == "acd"
  expect merged("abcbd", "acbdb", "acbd") == "acbd"
}

test "a move is made whole or not at all, and never over the present text's own order" {
  expect merged("abcd", "bcda", "abCd") == "bCda"
  expect merged("abcde", "cdea", "aBcde") == "aBcde"
  expect merged("abcd", "bca", "abcD") == "abcD"
  expect merged("abcde", "acdebx", "bacde") == "bacdex"
}

test "a paragraph may be repeated" {
  expect merged("a*b*c", "a*b*c*d", "A*b*c") == "A*b*c*d"
  expect merged("a*b*c", "a*b", "b*c") == "b"
}

test "a repeat is an addition like any other, unless its words are gone" {
  expect merged("n*s*", "n*s*e*", "nYs*") == "nYs*e*"
  expect merged("fn*s*", "Fn*s*e*", "fn*sY") == "Fn*sYe*"
  expect merged("fn*s*", "Fn*e*s*", "fnYs*") == "FnYe*s*"
  expect merged("n*s*", "n*s*e*", "nYsZ") == "nYsZe"
}

test "a repeat that both added appears once, whatever became of the old ones" {
  expect merged("n*s*", "n*s*e*", "nYs*e*") == "nYs*e*"
  expect merged("n*s*", "n*s*e*", "n*sYe*") == "n*sYe*"
  expect merged("n*s*", "n*s*e*", "nYsZe*") == "nYsZe*"
  expect merged("n*", "n*e*w*", "n*e*") == "n*e*w*"
}

test "a repeat is retracted like any other addition" {
  expect merged("n*s*", "n*s*e*", "n*s*eZ", between: "n*s*e*") == "n*s*eZ"
  expect merged("n*s*", "n*s*e*", "nYs*eZ", between: "nYs*e*") == "nYs*eZ"
  expect merged("n*", "n*e*w*", "n*eZ", between: "n*e*") == "n*eZw*"
  expect merged("a", "a*b*", "a*bZ", between: "a*b*") == "a*bZ"
  expect merged("*ab", "*a*", "*ab", between: "*ab*") == "*ab"
}

test "a retracted paragraph doesn't return, even to the version that the draft grew from" {
  expect merged("abc", "abcxy", "abcX", retracted: "x") == "abcXy"
  expect merged("abc", "abcxy", "abc", retracted: "x") == "abcy"
  expect merged("abc", "xabxc", "abc", retracted: "x") == "abc"
}

test "a retracted paragraph displaces nothing, and its neighbours keep their places" {
  expect merged("abc", "axc", "abc", retracted: "x") == "abc"
  expect merged("abc", "awxyc", "abc", retracted: "x") == "awbyc"
  expect merged("abc", "abxy", "abcX", retracted: "x") == "abcXy"
  expect merged("abcd", "xbC", "abcd", retracted: "x") == "abC"
  expect merged("abc", "axyc", "aBc", retracted: "x") == "aBc"
}

test "a paragraph that was cut and put back counts as corrected" {
  expect merged("abc", "acx", "abc", between: "ac") == "abcx"
  expect merged("abc", "aBxcy", "Abc", between: "aYc") == "Abcy"
  expect merged("abcd", "ad", "abcd", between: "abd") == "abcd"
  expect merged("abcd", "acdb", "abcd", between: "acd") == "abcd"
  expect merged("abc", "awxyc", "abc", retracted: "x", between: "axc") == "abc"
}

test "nothing else does, even if it has the same words or was moved for a while" {
  expect merged("abc", "Abxc", "abc", between: "ac") == "Abxc"
  expect merged("a*b*", "aYb*", "a*b*", between: "ab*") == "a*b*"
  expect merged("a*b*", "a*bY", "a*b*", between: "ab*") == "a*bY"
  expect merged("abcd", "Abcd", "abcd", between: "bcda") == "Abcd"
  expect merged("abcde", "bcdae", "abcde", between: "aebcd") == "bcdae"
}

test "a byte-order mark doesn't disguise a corrected headline" {
  (base, draft) = ("\u{feff}a\n\nb\n\nc\n", "\u{feff}b\n\nc\n\na\n")
  expect merged_text(history_of(base, draft), "\u{feff}A\n\nb\n\nc\n") == "\u{feff}A\n\nb\n\nc\n"
}

test "a correction of white space stays" {
  expect merged_text(history_of("a\r\n\r\nb\r\n", "a\r\n\r\nB\r\n"), "a  \n\n\nb\n")
    == "a  \n\n\nB\r\n"
}

// A plain model of the rules, for texts in which nothing is moved or repeated. A side says which of
// the base's four paragraphs it keeps, and at which of the five places it has a new one.
data Side { keeps: [Bool; 4], adds: [Bool; 5] }

// What the side has at a place. New paragraphs count as being at the start of their run.
fn Side.new_at(self, at: Int, names: Str) -> Text {
  if at > 0 and not @keeps[at - 1] { return "" }
  var found = ""
  for later in at..=@run_end(at) {
    if @adds[later] { found.add(names[later..later + 1]) }
  }

  found
}

fn Side.run_start(self, at: Int) -> Int {
  (@keeps[..at].find_last_where(is_kept => is_kept) else -1) + 1
}

fn Side.run_end(self, at: Int) -> Int { at + (@keeps[at..].find(true) else (4 - at)) }

fn Side.letters(self, names: Str) -> Text {
  var letters = ""
  for at in 0..=4 {
    letters.add(@new_at(at, names))
    if at < 4 and @keeps[at] { letters.add("abcd"[at..at + 1]) }
  }

  letters
}

fn clashes(draft: Side, present: Side, at: Int) -> Bool {
  (start, end) = (draft.run_start(at), draft.run_end(at))
  start < end and (present.keeps[start..end].has(false) or present.adds[start + 1..end].has(true))
}

// What the draft adds at a place, if it doesn't clash. In a run that has a retracted paragraph,
// those after that one are at the run's end.
fn added_at(draft: Side, at: Int, retracted: Str) -> Text {
  (start, end) = (draft.run_start(at), draft.run_end(at))
  var letters = "", place = start
  for letter in draft.new_at(start, "vwxyz").chars {
    if retracted.contains("{letter}") {
      place = end
    } else if place == at {
      letters.push_char(letter)
    }
  }

  letters
}

fn is_removed(draft: Side, at: Int, retracted: Str) -> Bool {
  added = draft.new_at(draft.run_start(at), "vwxyz")
  not draft.keeps[at] and not retracted.char_list().any(letter => added.contains("{letter}"))
}

fn modeled(draft: Side, present: Side, retracted: Str = "") -> Text {
  var letters = ""
  for at in 0..=4 {
    theirs = present.new_at(at, "VWXYZ")
    ours = if clashes(draft, present, at) { "" } else { added_at(draft, at, retracted) }
    replaces_next = at < 4 and not present.keeps[at]
    letters.add(if replaces_next { ours + theirs } else { theirs + ours })
    if at < 4
        and present.keeps[at]
        and (not is_removed(draft, at, retracted) or clashes(draft, present, at)) {
      letters.add("abcd"[at..at + 1])
    }
  }

  letters
}

test "a merge agrees with a plain model" (pairs: List<(Side, Side)>) {
  for (draft, present) in pairs {
    expect merged("abcd", draft.letters("vwxyz"), present.letters("VWXYZ"))
      == modeled(draft, present)
  }
}

test "it agrees whichever paragraphs are retracted" (cases: List<(Side, Side, [Bool; 5])>) {
  for (draft, present, is_retracted) in cases {
    var retracted = ""
    for at in 0..=4 {
      if draft.adds[at] and is_retracted[at] { retracted.add("vwxyz"[at..at + 1]) }
    }

    expect merged("abcd", draft.letters("vwxyz"), present.letters("VWXYZ"), retracted)
      == modeled(draft, present, retracted)
  }
}

// Every text of up to four paragraphs, out of four.
fn small_texts() -> List<Text> {
  var texts: List<Text> = [""], done = 0
  while texts[done].size < 4 {
    for letter in "abcx".chars { texts.push("{texts[done]}{letter}") }
    done += 1
  }

  texts
}

fn shared_order(letters: Str, others: Str) -> List<Char> {
  letters.char_list().filter(letter => others.contains("{letter}"))
}

fn has_repeats(letters: Str) -> Bool { Set.of(letters.bytes).size < letters.size }

test "however paragraphs are moved or repeated, no correction is undone and nothing is doubled" {
  set_time_limit(120s)
  base = each("abc", "aba", "aab")
  draft = each(small_texts())
  for present in small_texts() {
    result = merged(base, draft, present)
    for letter in ["a", "b", "c", "x"] {
      (had, drafted) = (base.count(letter), draft.count(letter))
      (has, got) = (present.count(letter), result.count(letter))
      room = if had > 0 and has == 0 { 0 } else { max(drafted - max(had, has), 0) }
      expect has - had <= got <= has + room
      if drafted >= had and has >= had { expect got >= has }
    }

    if draft == base { expect result == present }
    if not [base, draft, present].any(has_repeats)
        and shared_order(base, present) != shared_order(present, base) {
      expect shared_order(result, present) == shared_order(present, result)
    }
  }
}

test "however paragraphs are moved or repeated, a retracted one only ever leaves more in place" {
  set_time_limit(120s)
  base = each("abc", "aba", "aab")
  draft = each(small_texts().filter(text => text.contains("x")))
  for present in small_texts().filter(text => not text.contains("x")) {
    (result, otherwise) = (merged(base, draft, present, "x"), merged(base, draft, present))
    expect not result.contains("x")
    for letter in ["a", "b", "c"] {
      expect otherwise.count(letter)
        <= result.count(letter)
        <= max(present.count(letter), draft.count(letter))
    }
  }
}

test "however paragraphs are moved or repeated, a draft that was published whole changes nothing" {
  set_time_limit(120s)
  base = each("abc", "aba", "ab")
  draft = each(small_texts())
  for present in small_texts() {
    retracted = ["a", "b", "c", "x"].filter(
      letter => not base.contains(letter) and not present.contains(letter)
    )
    result = merged(base, draft, present, retracted.join(""), between: draft)
    expect result == present
  }
}
