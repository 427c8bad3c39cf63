# Notes

## Open questions
- **Should a former holder's late paragraph be listed if the story has had the same words since their turn?** Here it isn't, since it counts as published. The ticket only tells a further copy from the published one in a parked draft.

## Rules that must always hold
1. Once a story has been taken from me, nothing that my session does can overwrite it, wherever that session was suspended, and even if the hidden folder is deleted.
2. A paragraph that I wrote to my draft, and that didn't reach the story, is kept for the desk to review, until the hidden folder is deleted. So is one that I wrote or typed after a handover, and left for 10 seconds while my session ran, whatever I do to my draft next. It stays listed until it's published or dismissed.
3. When I take a story over without `--from-saved`, I start from the last holder's unsaved draft, with any parked drafts merged into it.
4. A correction gets the story before any routine edit, and nobody of my rank who asked after me gets it before me.
5. No holder who is away, suspended or dead keeps the story past my deadline and one moment, however their hold is renewed. If they're only suspended near or after that time, it may take 10 seconds to notice.
6. The story isn't taken from me before someone's deadline has passed, unless my wrapper yields it.
7. Whatever crashes, the story is one whole saved version, and no two turns in one hidden folder have the same number.
8. No session from before a deletion of the hidden folder can change the story, or a later session's draft, turn or place in line.
9. What I typed in vim and left alone for 10 seconds reaches the next holder or the desk, unless I throw it away while the story is mine.
10. My session never publishes text that has only been typed, by me or by the last holder.
11. A turn that I open with `--from-saved` never publishes anyone else's unsaved text.
12. A draft that's carried or resumed never undoes a saved correction.
13. Whatever crashes, my parked draft waits until it's resumed, and is resumed only once. Each paragraph that I added then reaches the new draft or stays on the desk, until it's published or dismissed.
14. My hold never delays a correction.
15. My hold ends with my turn, and never costs me the story sooner than I'd have lost it without one.
16. In vim, the line that I see under my cursor is the line that I edit, whatever I've just been told. I see each message, in any typing mode, and lose no keystroke to it.

## Other rules
- The only ranks are `correction` and `routine`. Breaking news is a short deadline.
- A deadline is the time that the holder has to answer, and asking for a moment adds 30 seconds to it.
- A routine edit takes a story from a correction only once the correction's wrapper stops asking for moments, as it does when it's idle or suspended.
- A deadline is at least 1 second, and is counted from when the holder could first have seen the request. It starts again for each new holder, and so does the moment.
- Any request's deadline ends the holder's turn, but the story then goes to the first in line.
- A hold lasts from 1 second to 15 minutes, and a new one replaces the last. Routine requests wait for it even past their deadlines, and one that's overdue takes the story as soon as it runs out.
- A correction takes a story that's on hold by its own deadline. A routine request that's waiting for the hold doesn't end the turn for it.
- A hold only counts past a request's deadline and one moment once the holder's wrapper has confirmed that they're there. That takes about a tenth of a second, so a first hold at the very last instant may come too late.
- Putting a story on hold doesn't count as typing or writing, since that would keep a correction waiting for a holder who is away. A hold is refused with 3 once its wrapper has been killed.
- The next deadline, on the desk and in a holder's warning, counts the whole hold for as long as the holder is known to be there.
- A request lasts as long as its process, so Ctrl-C withdraws it. A suspended request keeps its place. If its turn comes and is taken before it wakes, it exits with 3.
- A draft is carried as it was when its author was told that the turn was over, however much later the story is next opened.
- Older typing never replaces a later write, even another program's. If a reporter has both written and typed, the newer is carried, and the desk sees the paragraphs of both. A buffer that was emptied and not written doesn't count.
- After a handover, a paragraph is kept once it has been in the draft for about 5 seconds, including one from before the handover. If it's then lengthened, its longer form may take its place. One that's reworded is listed in each form that lasted that long.
- A vim that was built without timers, such as Debian's vim.tiny, is another editor, and its user isn't told.
- A vim that's killed, gets a hangup or loses its terminal has been cut off, and hasn't discarded its draft.
- A killed session's draft is carried, or parked, by whoever opens the story next, however much later.
- Quitting without writing saves nothing, so a carried draft stays unsaved and is carried on. `handover save` may publish a carried draft that its author wrote, though the new holder hasn't. One that was only typed has nothing new to save until the new holder writes it.
- An editor that exits with an error, as by vim's `:cq`, discards the draft. It isn't carried, but it's kept for review.
- A draft isn't carried if it's empty or only white space, its editor is in the middle of writing it, or the story has changed since it was begun. It's kept for review.
- A draft that can't be checked for being whole is still carried, with a warning to check how it ends. That's every draft whose session was cut off, and every written draft of another user, since Linux doesn't say whether that's being written. One that its own session set aside at a handover needs no warning. The warning goes on with the text until someone changes it.
- `--from-saved` parks just the draft that would have been carried, as it was handed over. It goes by the name of the turn that last had it, and its paragraphs are listed under whoever wrote them. If it can't be set aside, as on a full disk, the edit fails and the draft is still to be carried.
- The next edit without `--from-saved` resumes every parked draft, newest first. One that its user may not read, or that can't be read, stays parked, and they're told why. So does one with a later turn that they can't read, or that has been deleted, since that turn may have published its paragraphs.
- A parked paragraph is retracted if a later turn left it in the story, and the story or the text that it would be merged into no longer has it. It doesn't return, even if the story is again the version that its draft grew from, and it's neither stranded nor counted as left out.
- A paragraph counts as put back by its place, so cutting and restoring one copy doesn't protect another with the same words. A change that would remove or replace it is left out whole, even if it has a retracted paragraph too.
- A change that has a retracted paragraph removes nothing, since there's no telling which paragraph that one replaced. Its other new paragraphs still return, unless the change is left out whole.
- A resumed draft has nothing new to save until a holder writes it, even if it's carried on. If it's discarded, it isn't parked again. A parked draft's warning to check how it ends goes to whoever resumes it, and not to whoever parks it.
- The paragraphs that a user is told were left out are those that the resumed drafts added and the new draft didn't get, with the same words counted once. A removal or a move that's left out isn't counted.
- A further copy in a parked draft counts as added by another text too, or as published, if that text newly has those words after the same paragraph, or has more copies than the draft's version had. It's retracted like any other paragraph. A draft that removes one copy and adds another has moved it.
- A further copy that's left out, even with a change that clashes, is listed although its words may be in the story. It counts as published once a turn leaves the story with more copies than it found. While its draft is parked, it's listed if the story has lost its words. In any other draft, paragraphs are stranded by their words alone.
- In a merge, neighbouring paragraphs that the present text replaced count as one, so an addition from between them follows all that replaced them. A draft's change to white space alone is only kept if the draft returns byte for byte.
- When an edit has a draft carried, left behind, parked or resumed, vim shows the opening messages on its own screen.
- A save is refused with exit code 1 if the draft is empty or only white space, or Linux says for half a second that it's open for writing. A refused `handover save` doesn't end the turn. A turn that's over still gets 3, and an unchanged draft still has nothing new to save.
- A save is refused if another program has changed the story. It looks first, so a change that comes between that look and the rename is lost. A save never merges.
- Paragraphs are separated by blank lines, and compared exactly, apart from white space at the ends of lines. So a carried paragraph that the next holder rewords is listed as stranded.
- Dismissing a paragraph only takes it off the list. It's still carried or resumed with its draft, and stays off the list when it is. The program never removes a draft or the ledger.
- Deleting a story's hidden folder ends all of its sessions. A waiting `edit` exits with 3, and so do `handover save`, `handover hold` and `handover yield`. An open editor stays open, and its user is told to keep their text elsewhere. The drafts are gone, and turns start again from 1.
- If a deletion takes ledger entries and leaves later turns' folders, no draft from before is carried, resumed or listed, and turns go on from the last folder's number. The old files stay. If it only takes the entry in which the last holder opened their draft, nothing is carried or resumed, but the desk's list stays.
- A story is a regular file directly in the desk's folder, whose name doesn't begin with a dot. A link is refused. A missing story is created by its first save. A name of more than 245 bytes is too long, and `handover desk` leaves such a file out unless it's named.
- Write access to the desk's folder is what lets someone edit a story, even a read-only one. A turn's drafts are closed to those who couldn't read the story when it began, so they aren't carried or shown to them. They stay closed when a private story is shared, and a colleague's `handover desk` then reports those turns and exits with 1. Who has a story isn't hidden.
- If the wrapper is killed, its editor gets a hangup.
