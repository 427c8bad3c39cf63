// Finds the text that a turn hands on, and tells whether it's whole. A former holder's editor stays
// open, so that text is sealed: it's stored where their later writes don't change it.
import io
import ./caveats
import ./draft { Draft, Look }
import ./paragraphs { is_blank }
import ./review
import ./session
import ./typing

// An `unchecked` text may be only partly written.
pub type Reading = whole(List<u8>) | unchecked(List<u8>) | partial

// Fixes the text to carry, for a turn that has ended while its editor is open. The first seal
// stays.
pub fn seal(draft: Draft) {
  text: List<u8> = if read_to_carry(draft) is :whole(found) | :unchecked(found) {
    found
  } else {
    []
  }

  if sealed_text(draft) is not none { return }
  review.keep(draft, text)
  draft.write("sealed", text)
}

fn sealed_text(draft: Draft) -> List<u8>? { draft.read("sealed") }

// The text that goes to the next holder. The seal is looked for last, so that a text which was
// written after it can't be returned.
pub fn text_to_carry(draft: Draft) -> List<u8>? {
  text = typing.unwritten_text(draft) else draft.text()
  sealed_text(draft) else text
}

// Reads the text to carry. It's partial if it's blank, or the editor is in the middle of writing
// it, as it stays if it was suspended there.
pub fn read_to_carry(draft: Draft) -> Reading {
  // A text only counts as whole if it's sealed, or else if its editor wasn't cut off, and it's
  // vim's snapshot or the system has said that nobody is writing it.
  claim if succeeds and result is :whole(text) {
    last sealed_text returned some(text)
      or (last was_cut_off returned false
        and (last typing.unwritten_text returned some(text)
          or last io.Folder.is_open_for_writing returned some(false)))
  }

  // The written file is only looked at if nothing newer has been typed.
  claim before Draft.look { last typing.unwritten_text returned none }

  if sealed_text(draft) is some(sealed) { return sealed_reading(sealed) }

  // This is recorded before the text is read or sealed, since a late write would hide it.
  caveats.record_still_resumed(draft)
  Look { text, is_being_written } = if typing.unwritten_text(draft) is some(typed) {
    caveats.mark(draft, :unwritten, typed)
    Look { text: typed, is_being_written: false }
  } else {
    draft.look()
  }

  // The text may have been written after a seal that was made meanwhile.
  if sealed_text(draft) is some(sealed) { return sealed_reading(sealed) }
  if is_being_written == true or is_blank(text) { return :partial }
  if is_being_written is none or was_cut_off(draft) { :unchecked(text) } else { :whole(text) }
}

fn sealed_reading(take sealed: List<u8>) -> Reading {
  if is_blank(sealed) { :partial } else { :whole(sealed) }
}

// Whether the editor is gone without having been quit normally, so that it may have been stopped in
// the middle of a write. A suspended one isn't gone.
fn was_cut_off(draft: Draft) -> Bool {
  not session.is_locked(draft.story.turns, draft.editor_folder()) and draft.read("finished") is none
}

// The wrapper holds this for as long as its editor runs. Returns none if a successor is trying it.
pub fn lock_for_editor(draft: Draft) -> io.Lock? {
  turns = draft.story.turns
  turns.subfolder(draft.editor_folder()).lock(wait: 0s) catch io.Error { reason: :busy, .. } {
    none
  }
}

pub fn mark_finished(draft: Draft) { draft.write("finished", []) }
