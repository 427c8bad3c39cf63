// A story's file, and the hidden folder beside it that has everything else about it:
//
//     flood.md
//     .flood.md.handover/
//       ledger/N      the Nth version of the roster
//       staging/      ledger entries that are still being written
//       sessions/ID/  a running session's lock, and its only way to the story
//       turns/N/      the Nth holder's draft, which stays after the turn
//
// Colleagues can write to all of this, so it's reached through an io.Folder, which follows no link.
//
// If the hidden folder is deleted, the numbers start again from 1. So a process opens `ledger` and
// `turns` once, and never reaches them by name after that. The kernel lets nothing be made in a
// deleted folder, so the process can't touch the new ones, wherever it was suspended. The other
// names are random, and never come back. A deletion that leaves turns behind is for leftovers.stet.
import error
import io
import system

const state_suffix = ".handover"

// Linux's limit on a name, in bytes.
const max_name_size = 255

pub type StoryName = Text
  where not it.is_empty() and not it.starts_with(".") and not it.contains("/"),
    "must be the name of a file in the desk's folder, with no slash and no dot at the start"

pub type Story {
  pub readonly desk: read io.Folder,
  pub readonly name: StoryName,
  pub readonly ledger: io.Folder,
  pub readonly turns: io.Folder,
}
  claim @ledger.name.ends_with("/ledger") and @turns.name.ends_with("/turns")

fn hidden_path(name: StoryName, below: Str) -> Text { ".{name}{state_suffix}/{below}" }

fn open_existing(desk: io.Folder, name: StoryName) -> Story {
  // The ledger comes first, so that after a deletion between the two it's the one that's dead.
  ledger = desk.subfolder(hidden_path(name, "ledger"))
  Story { desk, name, ledger, turns: desk.subfolder(hidden_path(name, "turns")) }
}

// Returns none if there's no hidden folder.
pub fn Story.open(desk: io.Folder, name: StoryName) -> Story? {
  open_existing(desk, name) catch io.Error { reason: :missing, .. } { none }
}

// Makes the hidden folder, if it isn't there yet. A link, a folder or a file that this user can't
// read is refused first, so that it leaves nothing behind and takes nobody's turn.
pub fn Story.prepare(desk: io.Folder, name: StoryName) -> Story {
  _ = read_if_there(desk, name)
  for folder in ["ledger", "staging", "sessions", "turns"] {
    desk.make_folders(hidden_path(name, folder))
  }

  open_existing(desk, name)
}

// Whether the hidden folder has been deleted since it was opened, even if there's a new one.
pub fn Story.is_deleted(self) -> Bool {
  not (@is_at(@ledger, "ledger") and @is_at(@turns, "turns"))
}

fn Story.is_at(self, folder: io.Folder, below: Str) -> Bool {
  folder.stat() is some(opened)
    and @desk.stat(@path(below)) is some(named)
    and named.is_same_file(opened)
}

// Returns the files in the desk's folder, and any story that has been opened but has no file,
// sorted. A file is left out if its hidden folder's name would be too long.
pub fn story_names(desk: io.Folder) -> List<StoryName> {
  var names = desk.list().filter_map(entry => match entry.stat.kind {
    :file => StoryName.of(entry.name)
    :folder => StoryName.of(try (try entry.name.strip_prefix(".")).strip_suffix(state_suffix))
    else => none
  })

  names.retain(name => system.raw_name_bytes(".{name}{state_suffix}").size <= max_name_size)
  names.sort()
  names.dedup()
  names
}

pub fn is_known(desk: io.Folder, name: StoryName) -> Bool {
  desk.exists(name) or desk.exists(hidden_path(name, "ledger"))
}

// Returns the path, from the desk's folder, of something in the hidden folder.
pub fn Story.path(self, below: Str) -> Text { hidden_path(@name, below) }

// A story that hasn't been written yet is empty.
pub fn Story.text(self) -> List<u8> { read_if_there(@desk, @name) else [] }

pub fn read_if_there(folder: io.Folder, path: Str) -> List<u8>? {
  folder.read(path) catch io.Error { reason: :missing, .. } { none }
}

pub fn damaged(folder: io.Folder, path: Str, why: Str) -> error.Error {
  error.other("{folder.name_of(path)} is damaged: {why}")
}
