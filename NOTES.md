# Notes

## Rules that must always hold
The known exceptions are under "Limits" in README.md, and a rule that has one says so.

1. Once a story has been taken from me, or its hidden folder has been deleted, nothing that my session does can overwrite it, wherever that session was suspended. After a deletion, my session can't change a later one's draft, turn or place in line either. Deleting the ledger's entries and leaving its folder is an exception to that second part.
2. A paragraph that I wrote to my draft, or typed in vim and left alone for 10 seconds, reaches the story, the next holder or the desk, unless it's typing that I throw away while the story is mine. If I leave one for 10 seconds after a handover, while my session runs, it's kept whatever I do to my draft next. What's on the desk stays until it's published or dismissed, or the hidden folder is deleted.
3. When I take a story over without `--from-saved`, I start from the last holder's unsaved draft, with any parked drafts merged into it. The exceptions are drafts that were discarded, aren't fit to carry, or are closed to me, as they may be if the story's group isn't the desk's.
4. A correction gets the story before any routine edit, and nobody of my rank who asked after me gets it before me.
5. No holder who is away, suspended or dead keeps the story past my deadline and one moment, however their hold is renewed. If they're only suspended near or after that time, it may take 10 seconds to notice.
6. The story isn't taken from me before someone's deadline has passed, unless my wrapper yields it.
7. Whatever crashes, the story is one whole saved version, and no two turns in one hidden folder have the same number.
8. My session never publishes text that has only been typed, by me or by the last holder. If I open it with `--from-saved`, it never publishes anyone else's unsaved text.
9. A draft that's carried or resumed never undoes a saved correction. The exception is a parked paragraph that was published, but that no turn left in the story as a paragraph of its own.
10. Whatever crashes, a draft that has been parked waits until it's resumed, and is resumed only once. Each paragraph that it added then reaches the new draft or stays on the desk, until it's published or dismissed.
11. My hold ends with my turn, never delays a correction, and never costs me the story sooner than I'd have lost it without one.
12. In vim, the line that I see under my cursor is the line that I edit, whatever I've just been told. I see each message, in any typing mode, and lose no keystroke to it.

## Other rules
**Requests and holds**
- A deadline is at least 1 second. It starts again for each new holder, and so does the moment.
- Any request's deadline ends the holder's turn, but the story then goes to the first in line.
- A routine edit takes a story from a correction only once the correction's wrapper stops asking for moments, as it does when it's idle or suspended.
- A request lasts as long as its process, so Ctrl-C withdraws it. A suspended request keeps its place. If its turn comes and is taken before it wakes, it exits with 3.
- Putting a story on hold doesn't count as typing or writing, since that would keep a correction waiting for a holder who is away. A hold is refused with 3 once its wrapper has been killed.
- The next deadline, on the desk and in a holder's warning, counts the whole hold for as long as the holder is known to be there.

**Saving**
- Quitting without writing saves nothing, so a carried draft is carried on. `handover save` may publish a carried draft that its author wrote, though the new holder hasn't. One that was only typed, or was resumed, has nothing new to save until a holder writes it, even if it's carried on.
- A save is refused with 1 if the draft is blank, if Linux says for half a second that it's open for writing, or if another program has changed the story. A save never merges, and a refused `handover save` doesn't end the turn. A turn that's over still gets 3, and an unchanged draft still has nothing new to save.

**Carrying**
- A draft is carried or parked as it was when its author was told that the turn was over, or was cut off, however much later the story is next opened. A vim that's killed, gets a hangup or loses its terminal has been cut off, and hasn't discarded its draft.
- A draft isn't fit to carry if it's blank, its editor is in the middle of writing it, or the story has changed since it was begun. It's kept for review.
- Older typing never replaces a later write, even another program's. If a reporter has both written and typed, the desk sees the paragraphs of both.
- A draft that can't be checked for being whole is still carried, with a warning to check how it ends. That's every draft whose session was cut off, and every written draft of another user, unless its own session set it aside at a handover. The warning goes on with the text until someone changes it. A parked draft's goes to whoever resumes it, and not to whoever parks it.

**Parking**
- A parked draft goes by the name of the turn that last had it, and its paragraphs are listed under whoever wrote them.
- If a draft has been read and kept for review, and then can't be parked, the edit fails and the draft is still to be carried. README.md gives the limit for a disk that's full before that.
- A resumed draft that's discarded isn't parked again.
- A paragraph counts as put back by its place, so cutting and restoring one doesn't protect another with the same words.
- The paragraphs that a user is told were left out are those that the resumed drafts added and the new draft didn't get, with the same words counted once. A removal or a move that's left out isn't counted.
- A parked draft's repeat counts as added by another text too, or as published, if that text newly has those words after the same paragraph, or has them more often than the draft's version did. It's retracted like any other paragraph. A draft that removes a paragraph and adds the same words has moved it.
- A repeat that's left out, even with a change that clashes, is listed although its words may be in the story. It counts as published once a turn leaves the story with more of them than it found. While its draft is parked, it's listed if the story has lost its words. In any other draft, paragraphs are stranded by their words alone.
- In a merge, neighbouring paragraphs that the present text replaced count as one, so an addition from between them follows all that replaced them. A draft's change to white space alone is only kept if the draft returns byte for byte.

**The desk**
- Paragraphs are compared byte for byte, apart from white space at the ends of lines. So a carried paragraph that the next holder rewords is listed as stranded.
- After a handover, a paragraph is kept once it has been in the draft for about 5 seconds, including one from before the handover. One that's reworded is listed in each form that lasted that long.
- A late paragraph whose words the story has had since that turn counts as published, and isn't listed.
- Dismissing a paragraph only takes it off the list. It's still carried or resumed with its draft, and stays off the list when it is.

**Files and processes**
- A story is a regular file directly in the desk's folder, whose name doesn't begin with a dot. A link is refused. A missing story is created by its first save. A name of more than 245 bytes is too long, and `handover desk` leaves such a file out unless it's named.
- Write access to the desk's folder is what lets someone edit a story, even a read-only one. A turn's drafts are closed to those whom the story's mode kept from reading it when the turn began, so they aren't carried or shown to them. Access lists aren't looked at. The drafts stay closed when a private story is shared, and a colleague's `handover desk` then reports those turns and exits with 1. Who has a story isn't hidden.
- When the hidden folder is deleted, a waiting `edit` exits with 3, and so do `save`, `hold` and `yield`. Turns start again from 1, unless old turns' folders were left, whose files then stay. If a deletion only takes the ledger entry in which the last holder opened their draft, nothing is carried or resumed, but the desk's list stays.
- If the wrapper is killed, its editor gets a hangup.
