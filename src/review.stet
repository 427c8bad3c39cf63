// What a turn keeps for the desk to review, and which of its paragraphs the desk has dismissed.
import ./draft { Draft }
import ./paragraphs { Paragraph }
import ./typing

// Stores the text durably, where the editor can't change it.
pub fn keep(draft: Draft, text: [u8]) { draft.store("kept", text) }

// Replaces the late paragraphs. Only the turn's own wrapper does this.
pub fn keep_late(draft: Draft, late: [Paragraph]) { draft.write("late", late.join("\n\n")) }

// Returns the kept texts from the oldest, the late paragraphs, and then the draft as it is now.
// That's read first, since a paragraph may be kept and leave it meanwhile.
pub fn all_texts(draft: Draft) -> List<List<u8>> {
  present = typing.present_texts(draft)
  draft.read_all("kept") + [draft.read("late") else []] + present
}

pub fn mark_reviewed(draft: Draft, paragraph: [u8]) { draft.store("reviewed", paragraph) }

pub fn reviewed(draft: Draft) -> List<List<u8>> { draft.read_all("reviewed") }
