// What a later holder has to know about a draft's text. A turn marks a text by storing it in the
// caveat's folder. At opening that comes after the draft's file is made, so a file that's newer
// than the mark has been written by its holder, even if the text is the same.
import system { FileTime }
import ./draft { Draft, stored_name }

// A caveat goes on with a text until someone changes it, or for `resumed`, until a holder writes
// it.
pub type Caveat =
  | unchecked  // It may be only partly written.
  | unwritten  // It was only typed.
  | resumed    // A parked draft was merged into it.

pub fn mark(draft: Draft, caveat: Caveat, text: [u8]) { draft.store(caveat.name, text) }

// Returns none if the text hasn't been marked in this turn.
fn marked_at(draft: Draft, caveat: Caveat, text: [u8]) -> FileTime? {
  draft.story.turns.stat(draft.path(stored_name(caveat.name, text)))?.modified
}

pub fn is_marked(draft: Draft, caveat: Caveat, text: [u8]) -> Bool {
  marked_at(draft, caveat, text) is not none
}

// Whether this is someone else's typing, which was carried here and hasn't been written since. It
// goes by the time of that text's own mark. The folder's time won't do, since a handover adds a
// mark for this holder's typing.
pub fn is_only_typed(draft: Draft, text: [u8]) -> Bool {
  marked_at(draft, :unwritten, text) is some(marked)
    and draft.stat() is some(file)
    and file.modified <= marked
}

// This goes by the folder's time, since a handover asks before it has read the text that names the
// mark. The folder only ever gets the one mark, as the draft is opened.
fn is_unwritten_since_resumed(draft: Draft) -> Bool {
  draft.story.turns.stat(draft.path(Caveat.resumed.name)) is some(marks)
    and draft.stat() is some(file)
    and file.modified <= marks.modified
}

pub fn is_only_resumed(draft: Draft, text: [u8]) -> Bool {
  is_unwritten_since_resumed(draft) and is_marked(draft, :resumed, text)
}

// Leaves a marker at a handover. The times can't be compared afterwards, since a former holder may
// still write the file, and that's too late to count.
pub fn record_still_resumed(draft: Draft) {
  if is_unwritten_since_resumed(draft) { draft.write("still-resumed", []) }
}

// Whether the text to carry was resumed, and its holder didn't write it before the handover.
pub fn hands_on_resumed(draft: Draft, text: [u8]) -> Bool {
  draft.read("still-resumed") is not none and is_marked(draft, :resumed, text)
}
