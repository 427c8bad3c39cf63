// A story's file, and the hidden folder beside it that has everything else about it:
//
//     flood.md
//     .flood.md.handover/
//       ledger/N      the Nth version of the roster
//       staging/      ledger entries that are still being written
//       sessions/ID/  a running session's lock, and its only way to the story
//       turns/N/      the Nth holder's draft, which stays after the turn
//
// Colleagues can write to all of this, so it's reached through an io.Folder, which follows no link.
import error
import io
import system

const state_suffix = ".handover"

// Linux's limit on a name, in bytes.
const max_name_size = 255

pub type StoryName = Text
  where not it.is_empty() and not it.starts_with(".") and not it.contains("/"),
    "must be the name of a file in the desk's folder, with no slash and no dot at the start"

pub type Story { pub readonly desk: read io.Folder, pub readonly name: StoryName }

pub fn Story.new(desk: io.Folder, name: StoryName) -> Story { Story { desk, name } }

// Returns the files in the desk's folder, and any story that has been opened but has no file,
// sorted. A file is left out if its hidden folder's name would be too long.
pub fn story_names(desk: io.Folder) -> List<StoryName> {
  var names = desk.list().filter_map(entry => match entry.stat.kind {
    :file => StoryName.of(entry.name)
    :folder => StoryName.of(try (try entry.name.strip_prefix(".")).strip_suffix(state_suffix))
    else => none
  })

  names.retain(name => system.raw_name_bytes(".{name}{state_suffix}").size <= max_name_size)
  names.sort()
  names.dedup()
  names
}

pub fn Story.is_known(self) -> Bool { @desk.exists(@name) or @desk.exists(@path("ledger")) }

// Returns the path, from the desk's folder, of something in the hidden folder.
pub fn Story.path(self, below: Str) -> Text { ".{@name}{state_suffix}/{below}" }

// A story that hasn't been written yet is empty.
pub fn Story.text(self) -> List<u8> { @read_if_there(@name) else [] }

pub fn Story.read_if_there(self, path: Str) -> List<u8>? {
  @desk.read(path) catch io.Error { reason: :missing, .. } { none }
}

// Makes the hidden folder, if it isn't there yet. A link, a folder or a file that this user can't
// read is refused first, so that it leaves nothing behind and takes nobody's turn.
pub fn Story.prepare(self) {
  _ = @text()
  for folder in ["ledger", "staging", "sessions", "turns"] { @desk.make_folders(@path(folder)) }
}

// Returns the names in a folder below the hidden one, which needn't have been made yet.
pub fn Story.list(self, below: Str) -> List<Text> {
  @desk.list_names(@path(below)) catch io.Error { reason: :missing, .. } { [] }
}

// Returns the names there that are numbers, from the lowest.
pub fn Story.list_numbers(self, below: Str) -> List<Int> {
  @list(below).filter_map(name => name.to_int()).sorted()
}

pub fn Story.damaged(self, path: Str, why: Str) -> error.Error {
  error.other("{@desk.name_of(path)} is damaged: {why}")
}
