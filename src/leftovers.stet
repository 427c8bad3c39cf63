// Notices that a deletion has cost the ledger some of its entries, and left their turns' folders.
// Those numbers are then passed over, so that no file from before is taken for a later turn's.
import tasks
import ./draft { Draft }
import ./ledger { Ledger }
import ./roster { Roster, SessionId, Turn, TurnCount }
import ./session
import ./story { Story }

pub fn forget_deleted_turns(story: Story, edit ledger: Ledger) {
  // Nothing is forgotten that the ledger knows of.
  claim before Roster.forget_turns(roster, latest) {
    last Roster.knows_of(self: roster, turn: latest) returned false
  }

  // The folders are looked at before the ledger, or a turn that began between the two would seem to
  // have been forgotten.
  turns = story.turns.list_names().filter_map(name => TurnCount.of(try name.to_int()))
  latest = turns.max() else return
  was_opened = draft.was_opened(story, latest)
  ledger.change(story, (edit roster) => {
    if roster.knows_of(latest, was_opened) { return }

    // After a deletion, the folders may be a later ledger's.
    if story.is_deleted() { fail story.ledger.error("", :missing) }
    if latest > roster.last_turn() {
      for id in former_holders(story, roster, turns) {
        while not session.fence(story, id) {
          if tasks.sleep(50ms) is not :woke { fail story.ledger.error("", :canceled) }
        }
      }
    }

    roster.forget_turns(latest)
  })
}

// A turn that can't be read mustn't keep the story from being edited.
fn former_holders(story: Story, roster: Roster, turns: [TurnCount]) -> List<SessionId> {
  var ids = turns.filter_map(turn => {
    copy (Draft.open(story, try Turn.of(turn)) catch _ { none })?.owner().session
  })

  if roster.seat is :held(holder) | :released(holder, _) { ids.push(holder.who.session) }
  ids
}
