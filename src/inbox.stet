// The files in a turn's folder by which vim learns what to show, and when to redraw (see
// messages.vim).
import codec
import io
import ./draft { Draft }

// Its first line isn't a message. That has the disk set room aside, in case it fills up.
pub fn create(draft: Draft) -> io.File {
  inbox = draft.story.turns.create_new(draft.path("inbox"), replacing: none)
  inbox.add("\n")
  inbox
}

pub fn path_from_desk(draft: Draft) -> Text { draft.story.path("turns/{draft.path("inbox")}") }

pub fn mark_printed(draft: Draft) { draft.write("printed", codec.hex(Random.bytes(16))) }

pub fn printed_from_desk(draft: Draft) -> Text { draft.story.path("turns/{draft.path("printed")}") }
