// Decides what may be published, and saves it as the story. Only this module may call
// `session.publish`, and main.stet has more claims about what it's given.
import io
import ./caveats
import ./draft { Draft, Look }
import ./ledger { Ledger }
import ./paragraphs { is_blank }
import ./review
import ./roster { Roster }
import ./session

// `story_changed` means that something other than handover has changed the story.
pub type SaveResult =
  | saved
  | unchanged
  | turn_over
  | story_changed
  | being_written
  | blank
  | only_typed
  | only_resumed

// Saves the draft as the story. If it never can be saved, it's kept for review.
pub fn save(draft: Draft, edit ledger: Ledger) -> SaveResult {
  // The lock comes before the draft is read, or an older text could be saved over a newer one.
  claim before io.Folder.read { io.Folder.lock(shared: false) returned _ }

  // A draft that's refused for good has been kept.
  claim if succeeds and result is :turn_over | :story_changed {
    after try_to_publish(_, refused, _, _) returned _ { review.keep(text: refused.text) returned _ }
  }

  // Only this turn's own saves wait for this lock.
  lock = draft.story.turns.subfolder("{draft.turn}").lock()
  look = draft.look()
  outcome = try_to_publish(draft, look, edit ledger, lock)
  if outcome is :turn_over | :story_changed { review.keep(draft, look.text) }
  outcome
}

// It borrows the turn's lock, so that the lock can't have been let go.
fn try_to_publish(draft: Draft, look: Look, edit ledger: Ledger, _lock: io.Lock) -> SaveResult {
  // A turn saves through its own session's folder, which is the one that a takeover fences.
  claim before session.publish(_, id, _) { Roster.session_with(turn: draft.turn) returned some(id) }
  claim if succeeds {
    (result is :saved) == session.publish(text: look.text) returned true
  }

  text = look.text
  current = draft.story.text()

  // The story is read before the ledger, so that a successor's save isn't taken for an outsider's.
  // The turn may still end after this look, and then it's the fence that refuses.
  ledger.refresh(draft.story)
  id = ledger.roster.session_with(draft.turn) else return :turn_over

  if draft.has_unrecorded_save(current) { record_save(draft) }
  base = draft.base(current)
  if text == base { return :unchanged }
  if look.is_being_written == true { return :being_written }
  if is_blank(text) { return :blank }
  if caveats.is_only_typed(draft, text) { return :only_typed }
  if caveats.is_only_resumed(draft, text) { return :only_resumed }
  if current != base { return :story_changed }

  draft.write("saving", text)
  if not session.publish(draft.story, id, text) { return :turn_over }
  record_save(draft)
  :saved
}

fn record_save(draft: Draft) {
  draft.story.turns.rename(draft.path("saving"), draft.path("base"))
}

// Lets a later turn record a save that was stopped halfway, before the story changes and there's no
// telling that it was made. `saving` stays, since a save that's only suspended will still rename
// it.
pub fn settle_save(draft: Draft, current: [u8]) {
  if draft.has_unrecorded_save(current) { draft.write("base", current) }
}
