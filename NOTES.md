# Notes

## Open questions
- **Must typing be kept in a vim that was built without timers, such as Debian's vim.tiny?** Here it isn't, since that vim can't run the script. It counts as another editor, and its user isn't told.
- **May `handover save` publish a carried draft that the new holder hasn't written?** Here it may if the draft's author wrote it, as it always could, and not if they only typed it. A stricter reading of "never publishes text that I haven't written" would refuse both.

## Rules that must always hold
1. Once a story has been taken from me, nothing that my session does can overwrite it, wherever that session was suspended, and even if the hidden folder is deleted.
2. A paragraph that I wrote to my draft, and that didn't reach the story, is kept for the desk to review, until the hidden folder is deleted.
3. When I take a story over, I start from the last holder's unsaved draft.
4. A correction gets the story before any routine edit, and nobody of my rank who asked after me gets it before me.
5. No holder who is away, suspended or dead keeps the story past my deadline and one moment.
6. The story isn't taken from me before someone's deadline has passed, unless my wrapper yields it.
7. Whatever crashes, the story is one whole saved version, and no two turns in one hidden folder have the same number.
8. No session from before a deletion of the hidden folder can change the story, or a later session's draft, turn or place in line.
9. What I typed in vim and left alone for 10 seconds reaches the next holder or the desk, unless I throw it away while the story is mine.
10. My session never publishes text that has only been typed, by me or by the last holder.

## Other rules
- The only ranks are `correction` and `routine`. Breaking news is a short deadline.
- A deadline is the time that the holder has to answer, and asking for a moment adds 30 seconds to it.
- A routine edit takes a story from a correction only once the correction's wrapper stops asking for moments, as it does when it's idle or suspended.
- A deadline is at least 1 second, and is counted from when the holder could first have seen the request. It starts again for each new holder, and so does the moment.
- Any request's deadline ends the holder's turn, but the story then goes to the first in line.
- A request lasts as long as its process, so Ctrl-C withdraws it. A suspended request keeps its place. If its turn comes and is taken before it wakes, it exits with 3.
- A draft is carried as it was when its author was told that the turn was over, however much later the story is next opened.
- Older typing never replaces a later write, even another program's. If a reporter has both written and typed, the newer is carried, and the desk sees the paragraphs of both. A buffer that was emptied and not written doesn't count.
- A vim that's killed, gets a hangup or loses its terminal has been cut off, and hasn't discarded its draft.
- A killed session's draft is carried to whoever opens the story next, however much later.
- Quitting without writing saves nothing, so a carried draft stays unsaved and is carried on. `handover save` does publish a carried draft that its author had written. One that was only typed has nothing new to save until the new holder writes it.
- An editor that exits with an error, as by vim's `:cq`, discards the draft. It isn't carried, but it's kept for review.
- A draft isn't carried if it's empty or only white space, its editor is in the middle of writing it, or the story has changed since it was begun. It's kept for review.
- A draft that can't be checked for being whole is still carried, with a warning to check how it ends. That's every draft whose session was cut off, and every written draft of another user, since Linux doesn't say whether that's being written. One that its own session set aside at a handover needs no warning. The warning goes on with the text until someone changes it.
- A save is refused with exit code 1 if the draft is empty or only white space, or Linux says for half a second that it's open for writing. A refused `handover save` doesn't end the turn. A turn that's over still gets 3, and an unchanged draft still has nothing new to save.
- A save is refused if another program has changed the story. It looks first, so a change that comes between that look and the rename is lost. Nothing is ever merged.
- Paragraphs are separated by blank lines, and compared exactly, apart from white space at the ends of lines. So a carried paragraph that the next holder rewords is listed as stranded.
- Dismissing a paragraph only takes it off the list. It's still carried with its draft, and stays off the list when it is. The program never removes a draft or the ledger.
- Deleting a story's hidden folder ends all of its sessions. A waiting `edit` exits with 3, and so do `handover save` and `handover yield`. An open editor stays open, and its user is told to keep their text elsewhere. The drafts are gone, and turns start again from 1.
- A story is a regular file directly in the desk's folder, whose name doesn't begin with a dot. A link is refused. A missing story is created by its first save. A name of more than 245 bytes is too long, and `handover desk` leaves such a file out unless it's named.
- Write access to the desk's folder is what lets someone edit a story, even a read-only one. A turn's drafts are closed to those who couldn't read the story when it began, so they aren't carried or shown to them. They stay closed when a private story is shared, and a colleague's `handover desk` then reports those turns and exits with 1. Who has a story isn't hidden.
- If the wrapper is killed, its editor gets a hangup.
