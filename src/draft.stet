// The working draft of one turn, and the turn's folder. These files there are this module's:
//
//     draft-ID/NAME   the file that the editor works on, and whatever the editor puts beside it
//     author          who has the turn
//     opened          is there once the ledger has made this the draft to carry
//     base            the story as this turn found it, or last saved it
//     carried         the unsaved paragraphs that it started with, which an earlier turn has kept
//     carried-copies  the repeats of the story's paragraphs that it started with
//
// The others belong to the modules on the left:
//
//     saving   saving             the text of a save that's under way, which then becomes `base`
//     typing   draft-ID/.typed-N  vim's latest snapshot of text that hasn't been written
//     inbox    inbox              the wrapper's messages for vim to show
//              printed            changes when a command from the editor prints on the terminal
//     sealing  sealed             the draft as it was handed over, or empty if it wasn't whole then
//              finished           is there if the editor was quit normally, and nothing was saved
//     caveats  unchecked/HASH     the text that it started with, if that came with a warning
//              unwritten/HASH     a text that it started with or handed on, if that was only typed
//              resumed/HASH       the text that it started with, if that was resumed and unwritten
//              still-resumed      is there if it then ended without a write
//     parcel   parked-N           the draft as turn N parked it
//              parked-N-base      the version of the story that that grew from
//     repeats  left-out           the repeats that the drafts it resumed had, and it didn't get
//     review   kept/HASH          the draft from when it was handed over, or couldn't be saved
//              late               the paragraphs that stayed in it for a while after the handover
//              reviewed/HASH      the paragraphs that the desk has dismissed
//
// The editor writes by name, so its file's path has the session's ID. A later turn with the same
// number, after the hidden folder has been deleted, then has a different one.
import codec
import file_trees
import io
import json { Json }
import sha256
import tasks
import ./paragraphs { Paragraph, is_blank, split_keeping_bom, split_skipping_bom, without }
import ./permissions
import ./roster { Colleague, Holder, SessionId, Turn }
import ./story { Story, damaged, read_if_there }
import ./tally { repeats_of }

pub type Draft { pub readonly story: read Story, pub readonly turn: Turn, author: Author }

// An earlier build called the editor's folder just `draft`, and didn't tell the editor its session.
data Author { who: Colleague, has_own_folder: Bool = false }

Author is Json { is_saved = true }

// Returns none if the draft was never completely created.
pub fn Draft.open(story: Story, turn: Turn) -> Draft? {
  path = "{turn}/author"
  author = json.decode_saved<Author>(try read_if_there(story.turns, path)) catch json.Error(e) {
    fail damaged(story.turns, path, "{e}")
  }

  Draft { story, turn, author }
}

pub fn Draft.open_existing(story: Story, turn: Turn) -> Draft {
  Draft.open(story, turn) else fail story.turns.error("{turn}", :missing)
}

pub fn Draft.create(story: Story, holder: Holder, base: [u8], text: [u8]) -> Draft {
  from story

  author = Author { who: holder.who, has_own_folder: true }
  draft = Draft { story, turn: holder.turn, author }
  mode = permissions.turn_mode(story)
  story.turns.make_folders("{holder.turn}", mode: mode)

  // If the ledger is still there, any later one will see the folder, and pass over its number.
  // Otherwise the folder may be someone else's.
  if story.is_deleted() { fail story.ledger.error("", :missing) }
  story.turns.make_folders(draft.editor_folder(), mode: mode)
  draft.write("base", base)
  story.turns.save(draft.file(), text)
  if text != base { draft.record_carried(base, text) }
  draft.write("author", json.encode(draft.author))
  draft
}

// Records which of the text's paragraphs an earlier turn wrote. Each list is split in the same way
// as the paragraphs that it will be compared with (see paragraphs.stet).
fn Draft.record_carried(self, base: [u8], text: [u8]) {
  new = without(split_keeping_bom(text), split_keeping_bom(base))
  if not new.is_empty() { @write("carried", new.join("\n\n")) }
  repeats = repeats_of(split_skipping_bom(base), split_skipping_bom(text))
  if not repeats.is_empty() { @write("carried-copies", repeats.join("\n\n")) }
}

pub fn Draft.carried(self) -> List<Paragraph> { split_keeping_bom(@read("carried") else []) }

pub fn Draft.carried_repeats(self) -> List<Paragraph> {
  split_keeping_bom(@read("carried-copies") else [])
}

pub fn Draft.mark_opened(self) { @write("opened", []) }

// Returns false if there's no telling, as for a private turn.
pub fn was_opened(story: Story, turn: Int) -> Bool {
  story.turns.exists("{turn}/opened") catch io.Error { reason: :denied | :not_folder, .. } { false }
}

// Paths are from the story's `turns` folder.
pub fn Draft.path(self, below: Str) -> Text { "{@turn}/{below}" }

pub fn Draft.read(self, below: Str) -> List<u8>? { read_if_there(@story.turns, @path(below)) }

pub fn Draft.write(self, below: Str, text: [u8]) { @story.turns.save(@path(below), text) }

pub fn Draft.owner(self) -> read Colleague { @author.who }

// The session that this draft's editor was told that it belongs to.
pub fn Draft.editors_session(self) -> SessionId? {
  if @author.has_own_folder { @author.who.session } else { none }
}

// Editors show the whole path, so it only has the start of the ID.
pub fn Draft.editor_folder(self) -> Text {
  @path(if @editors_session() is some(id) { "draft-{id.first_bytes(10)}" } else { "draft" })
}

// The file for the editor. It has the story's name, so that the editor knows what kind it is.
fn Draft.file(self) -> Text { "{@editor_folder()}/{@story.name}" }

pub fn Draft.file_from_desk(self) -> Text { @story.path("turns/{@file()}") }

// An editor that saves by renaming leaves no file for an instant.
pub fn Draft.text(self) -> List<u8>? { read_if_there(@story.turns, @file()) }

// This differs after each write by the editor, even one of the same text.
pub fn Draft.stat(self) -> io.Stat? { @story.turns.stat(@file()) }

// When the draft, and each file that the editor keeps beside it, was last written.
pub fn Draft.write_times(self) -> List<Moment> {
  @story.turns.list(@editor_folder()).map(entry => entry.stat.modified.moment())
}

// `is_being_written` is none for another user's draft, since Linux only tells a file's owner.
pub data Look { text: List<u8>, is_being_written: Bool? }

// Reads the file, and gives the editor half a second to finish writing it. One that's blank may
// have just been truncated.
pub fn Draft.look(self) -> Look {
  claim if succeeds and result.is_being_written != true {
    last io.Folder.is_open_for_writing returned result.is_being_written
  }

  var waited = 0ms
  loop {
    before = @stat()
    text = @text() else []
    is_open = @story.turns.is_open_for_writing(@file())
    is_being_written: Bool? = if @stat() == before { is_open } else { true }
    if (is_being_written != true and not is_blank(text)) or waited >= 500ms {
      return Look { text, is_being_written }
    }

    _ = tasks.sleep(50ms)
    waited += 50ms
  }
}

// A file is named for its contents, so processes that store the same text needn't take turns.
pub fn stored_name(folder: Str, text: [u8]) -> Text { "{folder}/{codec.hex(sha256.sha256(text))}" }

pub fn Draft.store(self, folder: Str, text: [u8]) {
  @story.turns.make_folders(@path(folder))
  @write(stored_name(folder, text), text)
}

// Reads the files in one of the turn's folders from the oldest, apart from unfinished saves.
pub fn Draft.read_all(self, folder: Str) -> List<List<u8>> {
  entries = @story.turns.list(@path(folder)) catch io.Error { reason: :missing, .. } { return [] }
  entries
    .filter(entry => not file_trees.is_unfinished(entry.name))
    .sorted_by(entry => entry.stat.modified)
    .map(entry => @story.turns.read(@path("{folder}/{entry.name}")))
}

// A save that was stopped just after it replaced the story hasn't updated `base` yet.
pub fn Draft.has_unrecorded_save(self, current: [u8]) -> Bool {
  @read("saving") is some(saving) and saving == current
}

// Returns the version of the story that this draft grew from. `current` is the story's text now.
pub fn Draft.base(self, current: [u8]) -> List<u8> {
  if @has_unrecorded_save(current) { copy current } else { @story.turns.read(@path("base")) }
}
