// A session's folder, which is both its sign of life and its fence.
//
// The session holds an flock on the folder, which the kernel drops however the process ends.
//
// A save is a rename from that folder onto the story. So once the folder has been removed, the
// kernel refuses the save, even if the session was suspended after its last look at the ledger.
// Renaming the folder wouldn't be enough, since the sleeper may have it open. Nothing may ever make
// the folder again, as main.stet claims.
import codec
import io
import ./roster { SessionId }
import ./story { Story }

pub type Session { pub readonly id: SessionId, _lock: io.Lock }

pub fn folder(story: Story, id: SessionId) -> Text {
  claim result == ".{story.name}.handover/sessions/{id}"

  story.path("sessions/{id}")
}

pub fn Session.begin(story: Story) -> Session {
  claim before io.Folder.make_folders(_, path) {
    any Random.bytes(size) returned name { size >= 16 and path == folder(story, codec.hex(name)) }
  }

  id: SessionId = codec.hex(Random.bytes(16))
  story.desk.make_folders(folder(story, id), durable: false)
  Session { id, _lock: story.desk.subfolder(folder(story, id)).lock(wait: 0s) }
}

// A suspended session counts as alive.
pub fn is_alive(story: Story, id: SessionId) -> Bool { is_locked(story.desk, folder(story, id)) }

// The lock that's tried is shared, so that two processes that ask at once don't take each other for
// its holder.
pub fn is_locked(parent: io.Folder, path: Str) -> Bool {
  _probe = parent.subfolder(path).lock(wait: 0s, shared: true) catch e {
    if e.reason is :busy | :missing { return e.reason is :busy }
    fail e
  }

  false
}

// Cuts a session off from the story for good. Returns false if a save or another fence got in the
// way, and it has to be tried again.
pub fn fence(story: Story, id: SessionId) -> Bool {
  claim never uses files except [files.read, io.Folder.remove_tree]
  claim before io.Folder.remove_tree(_, path) { path == folder(story, id) }
  claim if succeeds and result {
    last io.Folder.exists(path: folder(story, id)) returned false
  }

  story.desk.remove_tree(folder(story, id), durable: false) catch e {
    if e.reason is not :not_empty | :missing | :busy { fail e }
  }

  not story.desk.exists(folder(story, id))
}

// Replaces the story, whole and durably. Returns false, and leaves it alone, if the session has
// been fenced. A session has to make its saves one at a time.
pub fn publish(story: Story, id: SessionId, text: [u8]) -> Bool {
  // The story is replaced in one durable step, by a file in this session's folder that has the
  // text.
  claim before io.Folder.rename(_, from, to, durable) {
    from == "{folder(story, id)}/save"
      and to == story.name
      and durable
      and last io.Folder.stage(data: text, at: from) returned _
  }

  claim if succeeds and result { io.Folder.rename returned _ }

  staged = "{folder(story, id)}/save"
  {
    story.desk.remove(staged, durable: false)  // A save that was killed may have left one.
    story.desk.stage(story.name, text, at: staged, durable: false)
    story.desk.rename(staged, story.name)
  } catch io.Error { reason: :missing, .. } {
    return false
  }

  true
}
