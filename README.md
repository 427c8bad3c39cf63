# Hand Over the Story
`handover` lets an urgent editor take a news story from whoever has it open. The unsaved draft comes along, the former holder's late saves are refused, and the desk sees any paragraphs that were stranded. It runs on Linux, for colleagues who share one machine, and needs no daemon.

Build it with `stet release`, and put out/main on your PATH as `handover`.

## Using it
Stories are the files in one folder: this one, or the one that `--desk` or `$HANDOVER_DESK` names.

    handover edit flood.md --as Ann                                   # a reporter opens the story
    handover edit flood.md --as Bob --rank correction --deadline 10s  # an editor needs it
    handover desk                                                     # who has what

`edit` waits its turn, and opens a working draft in `$VISUAL` or `$EDITOR`. The draft becomes the story when you've written it and the editor exits with 0. From inside the editor, `handover save` saves it sooner, and `handover yield` hands the story over now. In vim, that's `:w` and then `:!handover save`. A draft that's blank, or still being written, isn't saved.

When someone asks for a story, the holder's wrapper answers:

| The holder | The wrapper | The story is handed over |
|-|-|-|
| hasn't typed or written for 2 minutes (`--idle`) | yields | at once |
| is working | asks for a moment, and warns the holder | 30 seconds after the deadline |
| is suspended, as by Ctrl-Z | doesn't answer | at the deadline (30 seconds by default) |
| was killed | has lost its lock | at once |

The former holder's editor stays open, and they're told that the story has been handed over. Whatever they write from then on goes to the desk, and not to the story or the next holder:

    $ handover desk
    flood.md: Bob has it (correction, turn 2, for 5s)
      stranded e4a1e29755, by Ann in turn 1:
        | The bridge is closed.
    $ handover dismiss flood.md e4a1e29755

A late paragraph that they leave for 10 seconds, while their session runs, stays listed until it's published or dismissed, even if they reload the draft or write it again without it. One that they have only lengthened may be listed just in its longer form.

The exit code is 0 for success, 1 for a failure, 2 for a wrong command line, and 3 if your turn was over.

For several users, give the folder a common group and mode 2770 or 2775. If it has been used already, give the hidden folders in it the same group and access. Colleagues are trusted: whoever can write there can also change a story without `handover`.

## Holding a story while you finish
    :!handover hold 5m

From inside the editor, this has routine requests wait for that long, from 1s to 15m, even past their deadlines. A new hold replaces the last, and a hold ends with your turn. It never delays a correction, and never costs you time that you'd have had without it. Each routine editor who is waiting is told, and the desk shows it:

    flood.md: Ann has it (routine, turn 1, for 8m)
      hold: 4m left
      next deadline in 4m
      waiting 1: Bob (routine, asked to wait a moment)

**A hold is for someone who is working.** If you're away (`--idle`) or suspended, a routine request waits for it only until 30 seconds after its deadline. If that time has already passed, you lose the story as soon as you count as away, or within 10 seconds of being suspended. Renewing the hold, as from a script, doesn't change that.

## Correcting the saved story alone
    handover edit flood.md --as Bob --rank correction --from-saved

This starts from the saved story, so saving can't publish a colleague's unfinished text. The draft that would have been carried is parked. Several can be, and the desk lists them, oldest first, and their paragraphs as stranded:

    flood.md: free, since Bob finished (turn 2)
      parked: Ann's draft from turn 1

The next edit without the option resumes them all, newest first, apart from any that its user may not read, or whose later turns they may not. It says whose they are, and how many paragraphs were left out. The result is an unsaved draft, and has nothing new to save until you write it.

A parked paragraph is *retracted* if a later turn left it in the saved story, and it has since been cut or changed. It has been published, so it doesn't return, isn't stranded and isn't counted as left out. Only a turn's last save is kept, so **a paragraph that one turn saved and cut again may return,** unsaved. So may one that another program put in the story, if the very next turn cut it.

A paragraph that a later turn left the story without counts as corrected, even if it has since been put back. The draft doesn't remove or replace it. Nor does it move one that a later turn moved too, even if that has been moved back.

A draft returns byte for byte if the text is still the version that it grew from, none of its paragraphs is retracted, and it removes, replaces or moves none that was put back. Otherwise its changes are made to the present text. A change is a run of neighbouring paragraphs that were added, removed or replaced.
- A change is left out whole if a paragraph that it removes or replaces has been changed in the present text, or was put back, or if the present text has added one between them. Its new paragraphs stay on the desk.
- A change that has a retracted paragraph removes nothing. Unless it's left out whole, its other new paragraphs return, before or after what it would have removed.
- An addition follows the paragraph that it followed, or whatever replaced that. Where both added at one place, the draft's come second.
- A paragraph that both added appears once, and one that the present text has dropped never comes back.
- A further copy of a paragraph is an addition like any other, and correcting an old copy doesn't stop it returning. If the present text no longer has those words anywhere, it's left out, counted and listed on the desk.
- Paragraphs keep their bytes, and so does the spacing away from the draft's changes. A blank line sets off what it adds.

**Moved and repeated paragraphs** are matched as `diff` matches lines: the longest series that two texts have in the same order is unchanged, and any other copy was removed in one place or added in another. Past 500 changed paragraphs, the series may not be the longest. A move never loses or doubles a paragraph. It stays where the present text has it if either half of the move is left out, or if the present text has moved any paragraph itself.

## Messages while you edit
Vim shows a request's warning, and anything else that the wrapper tells you, in a popup at the top or the foot of its screen, away from the cursor. It takes no keystroke and moves no text. A message stays for 10 seconds, and then until the cursor has moved. If several don't fit, the newest come first. During a prompt, Ex mode or a shell command, a message is written over the top of the screen, and the popup follows once you're back. A vim that has no popups only gets the first of those.

When a draft is carried, left behind, parked or resumed, vim shows the opening messages in the same way, for 3 seconds. If they don't fit, or vim has no popups, it pages through them and waits for a key.

**With any other editor, including vim.tiny, a message is printed on the terminal as `write` would print it.** That can scroll the screen without the editor knowing, and leave text in the wrong place. Redraw it before you go on, which is Ctrl-L in most editors.

If a script runs `handover save`, `hold` or `yield` in the background, send its output to a file. What it prints on vim's screen is painted over within a moment.

## Text that was typed and not written
When the editor is vim, what you type is part of the unsaved draft even if you never write it. It needs no setup, and has these limits:
- The editor has to be called as `vim` or `vi`, with any path and arguments, and `vim --version` has to show `+timers`. With any other editor, including vim.tiny, only written text is carried or kept.
- Text counts once it has been left alone for 10 seconds, in any mode. Newer typing may be missing.
- If you quit without writing while the story is yours, as by `:q!` or `:cq`, it's thrown away. What you type after being told that the story has been handed over goes only to the desk, and stays there when you quit.
- `handover save` and quitting publish only what was written.
- Nothing is copied from a buffer that vim encrypts, or in its restricted mode.

## How a late save is stopped
Each session holds an flock on a folder of its own, and saves by renaming a file from that folder onto the story. A takeover removes the folder before the next turn begins. So the kernel refuses the rename, even if the session was suspended just before making it. The queue is a series of numbered files, with no lock that a suspended process could hold. All of this is in `.flood.md.handover/`, beside the story, along with every turn's draft.

Deleting that folder, as `git clean -x` does, loses the drafts and ends every session of the story. An open editor stays open, and its user is told to keep their text elsewhere. If a deletion leaves turns behind that the ledger no longer knows of, the next edit fences their sessions and numbers its turn after them. No draft from before is then carried, resumed or listed.

## What's proved
The proofs cover what one process decides, and which calls it makes. They don't cover what the kernel does with those calls, how processes interleave, or the helpers that read and write a draft's files.

**The story's file**
- The only call that writes a story is a rename out of the folder of the session that the ledger named for that turn. The editor is another program, and isn't covered. Nor is the script that vim is given.
- No turn is granted until the folder of the last holder that the ledger knows of has been found to be gone. A session's folder is only ever made under a new random name.
- A save takes a lock before it reads the draft, and a draft that's refused because the turn is over, or the story has changed, has been copied for review. That the lock keeps two saves apart is only tested.
- What's saved is what was read from the draft's own file, and never vim's copy of the typing. It's never empty or all ASCII white space, and Linux hasn't just said that the file is open for writing. Other white space, the half second's wait, and telling that a draft was only typed, or was resumed and hasn't been written, are only tested.
- Drafts and ledger entries are only written through an open `turns` or `ledger` folder, and a session never opens its story a second time. That this shuts it out after a deletion, and that `save` and `yield` know their own session's turn, are only tested.
- No call removes a draft or a ledger entry, or replaces an entry.

**The queue**
- The story goes to a waiting correction before any routine edit, and within a rank to the earliest request.
- A request stays in line until it's served, or its session's lock is found to be gone.
- Each new holder gets the next number, and only once the last turn has ended, or has been forgotten in a deletion.
- A session looks for forgotten turns before it joins the queue. Forgetting them leaves no draft to carry or resume, and passes over their numbers. Finding their folders, and fencing their sessions, are only tested.

**Deadlines**
- A request has the rank and the deadline from its command line, and its times are readings of the clock that starts at boot.
- A check of the deadlines supersedes the holder exactly when a request is due. That's never before its deadline, counted from the request or the holder's start, whichever is later. It's at most 30 seconds after, except for a routine edit that waits on a correction or a hold. That the checks keep being made is only tested.
- When a wrapper answers for a user who is there, it asks every request for a moment, and none of those is then due until 30 seconds past its deadline.
- A wrapper yields by itself only if someone is waiting and its user counts as away. Telling who is away is only tested.

**Holds**
- A new hold replaces the last, and has the length from its command line. Nothing else moves the time at which it runs out. An editor can only put its own turn on hold, and each turn begins without one.
- A hold never makes a request due sooner. Once it has run out, nobody waits for it.
- A hold doesn't change when a correction is due, or whether a wrapper yields to one. A correction may still wait longer than it would have, since a routine request with an earlier deadline no longer ends the turn for it.
- No routine request is due during a hold that was confirmed in the last 10 seconds, where the start of the turn counts as the first time. Only the holder's wrapper confirms a hold, and making or renewing one doesn't. The wrapper does so as it answers requests for a user who is there, if 5 seconds have passed since the last time.
- If those 10 seconds have passed, or the wrapper finds its user away, a hold keeps a routine request waiting until it runs out or until 30 seconds after the request's deadline, whichever comes first.
- These are only tested: that `handover hold` records the hold, that the wrapper keeps answering, the limits on a hold's length, the exit codes, the messages and the desk's lines.

**Drafts**
- The draft to carry is that of the last holder to have opened one, unless they discarded it while they had the story, or turns have been forgotten since.
- Unless it's opened with `--from-saved` or resumes another, a new draft starts as that one, which is first copied for review. It's only passed over if it has nothing new, is blank or can't be read whole, or grew from another version of the story. Telling whether it's blank or half written, and which version it grew from, are only tested.
- Vim's copy of the typing is preferred to the written draft, unless it's blank or the draft's file has a later time. Making that copy, and dropping it at `:q!`, are only tested.
- A draft only counts as whole if it was set aside at the handover, or else if its editor wasn't found to be cut off, and it's vim's copy or Linux said that nobody had it open for writing. Any other that's carried is marked for a warning. Setting a draft aside, telling that an editor was cut off, and printing the warning are only tested.
- A paragraph of a turn is found stranded exactly if it isn't in the story, wasn't in the story as that turn or a later one left it, isn't in the holder's draft, and hasn't been dismissed. Those paragraphs go by their text. Finding a parked draft's further copies, which are listed as well, is only tested. Every turn that hasn't been forgotten is looked at, and one that can't be read counts as a problem. Keeping a former holder's late paragraphs, reading the drafts, splitting them into paragraphs, leaving a carried paragraph to the turn that wrote it, and printing the list are only tested.

**Parking**
- A draft that's opened with `--from-saved` starts as the story's text. A draft is only parked once it has been stored, and keeps its warning. That such an edit parks the draft that would have been carried, and leaves earlier ones parked, is only tested.
- Unless turns are forgotten, the list of parked drafts only changes in the ledger entry that makes the holder's new draft the one to carry, once that draft has been created, and any further copies that were found to be left out have been recorded.
- Resuming merges every parked draft, unless reading it or a later turn fails, or a later turn is found to have been deleted. A draft only leaves the list if it has been merged, and the new draft is the last merge's result. That the merges go newest first, that they keep the carried draft and each other's work, and that a warning reaches the user are only tested.
- A merge returns a draft byte for byte if the present text is the version that it grew from, and nothing was found to be retracted or put back.
- In any other merge, the step that picks paragraphs to add never picks a retracted one, a further copy that was found to have been published, or one whose words the present text has lost since the draft began. Giving that step the right paragraphs, and building the text from its answer, are only tested.
- Searching a later version for what it lacks finds each of the draft's removed paragraphs that it has no copy of, and none that it has as many copies of. Comparing moves, that every later turn is compared, and that the merge then leaves those paragraphs alone, are only tested.
- The other rules of merging are only tested: that a draft's new paragraphs return, that a correction's own stay, and that a retracted one displaces nothing.
- A draft's new paragraph counts as retracted exactly if it's on the list of published paragraphs, and the story or the present text lacks it. That this list has what the later turns left in the story, and finding the draft's new paragraphs, are only tested.

## What's checked as it runs
A ledger entry is refused as damaged if its queue is out of order, or it counts more turns or requests than there have been entries.

## What's only tested
Besides the jobs named above: that the kernel refuses a fenced save, that the ledger keeps every change when processes race, that a lock shows who is alive, and that a crash leaves the story whole.
- src/main.tests runs the program on a simulated machine. It suspends a session, a request, a save and a takeover at each of their file operations while a colleague acts, and tries kills, power cuts and failing disks during a takeover. It also deletes the hidden folder at each file operation of a session, a takeover, a save, a hold and a yield, and draws a former holder's late edits and pauses.
- src/deletion.tests deletes parts of the hidden folder: the ledger's last entries, the ledger and drawn files, the turns after a parked draft, and the ledger at each file operation of a session.
- src/holds.tests times holds on that machine, for holders who are working, away, suspended and killed. It suspends a hold at each file operation while a correction takes the story, and a takeover at each while a hold is made.
- src/model.tests compares the program with a plain model of the rules, over generated runs of up to 24 actions, and every pair of ways for two turns to end. It uses the real merge, and the real matching of copies.
- src/parking.tests kills, suspends and cuts the power to a session at each file operation of parking and resuming. It also kills a save that publishes a parked paragraph at each of its own, and draws drafts and later corrections, to look for a correction that resuming undoes, or an addition that it loses.
- src/merge.tests compares merging with a plain model where nothing is moved or repeated. For moves and repeats, it tries every pair of small texts for a correction that's undone or a paragraph that's lost or doubled.
- The scripts in test/ use real processes. One holds a save at its rename with strace, one queues 40 colleagues for a story of 1 MB, and one resumes ten drafts of it.
- test/vim_typing_basics.sh and test/vim_typing_modes_and_exits.sh drive real vim on a terminal, in its different modes and through each way for a turn to end. They've been run with vim 9.0, and are skipped if there's no vim. test/vim_messages_at_opening.sh reads the opening messages off its screen, and also needs tmux. So does test/vim_messages_while_editing.sh, which compares the screen and the text, in each mode, with those of a vim that's told nothing. A vim without popups hasn't been tried.
- test/sharing.sh stands in for a second user, by running without root's privileges on files that have another owner. It's skipped unless it's run as root. Two real accounts haven't been tried.
