// Reads what has been typed in vim and not written. typing.vim keeps a snapshot of that beside the
// draft's file.
import io
import system { FileTime }
import ./draft { Draft }
import ./paragraphs { is_blank }
import ./story { read_if_there }

data Snapshot { text: List<u8>, taken: FileTime }

fn latest_snapshot(draft: Draft) -> Snapshot? {
  loop {
    names = draft.story.turns.list_names(
      draft.editor_folder()
    ) catch io.Error { reason: :missing, .. } {
      []
    }

    number = try names.filter_map(name => (try name.strip_prefix(".typed-")).to_int()).max()
    path = "{draft.editor_folder()}/.typed-{number}"

    // It goes missing when vim replaces it.
    if draft.story.turns.stat(path) is some(stat)
        and read_if_there(draft.story.turns, path) is some(text) {
      return Snapshot { text, taken: stat.modified }
    }
  }
}

// What has been typed since the file was last written. Vim removes its snapshot at a write, but it
// can be stopped before that, and doesn't see another program's.
pub fn unwritten_text(draft: Draft) -> List<u8>? {
  // Older typing never replaces a later write.
  claim if succeeds and result is some(text) {
    any latest_snapshot returned some(typed) {
      text == typed.text
        and any Draft.stat returned stat {
          if stat is some(file) { file.modified <= typed.taken }
        }
    }
  }

  // Typing is only passed over if it's blank, or there has been a write since.
  claim if succeeds and result is none {
    any latest_snapshot returned found {
      if found is some(typed) {
        is_blank(typed.text) or any Draft.stat returned some(file) { file.modified > typed.taken }
      }
    }
  }

  Snapshot { text, taken } = try latest_snapshot(draft)
  if is_blank(text) or (draft.stat() is some(file) and file.modified > taken) { none } else { text }
}

// The draft as it's written now, and as it's typed. Typing is read first, since a write removes it.
pub fn present_texts(draft: Draft) -> List<List<u8>> {
  typed = latest_snapshot(draft)
  var texts = List<List<u8>>()
  if draft.text() is some(text) { texts.push(text) }
  if typed is some(found) { texts.push(found.text) }
  texts
}
