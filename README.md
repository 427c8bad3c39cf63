# Hand Over the Story
Breaking news can't wait for a reporter who left a story open and went to lunch. `handover` lets an urgent editor take the story from them. The reporter's unsaved draft comes along, their late saves are refused, and the news desk sees any paragraphs that were stranded on the way.

It's a Linux command for colleagues who share one machine. Stories are ordinary text files, everyone uses their own text editor, and there's no daemon to run.

## Try a takeover
Build the program with `stet release`, and put out/main on your PATH as `handover`. Then paste this into one terminal, in an empty folder. A small script stands in for Ann's text editor, and `sed` for Bob's.

```sh
printf 'Flood hits town\n\nTwelve people were hurt.\n' > flood.md

cat > .anns-editor <<'END'
printf '\nThe river rose overnight.\n' >> "$1"
touch .at-lunch
while [ -e .at-lunch ]; do sleep 1; done
printf '\nThe bridge is closed.\n' >> "$1"
END

VISUAL='sh .anns-editor' handover edit flood.md --as Ann --idle 1s &
until [ -e .at-lunch ]; do sleep 1; done

VISUAL='sed -i s/Twelve/Two/' handover edit flood.md --as Bob --rank correction

rm .at-lunch
wait
cat flood.md
handover desk
```

Ann opens the story, adds the river to her draft, and goes to lunch. Bob asks for the story, and gets it with her draft once she has been away for a second. He corrects the toll and saves. Ann comes back and adds the bridge, but her save is refused. After the two sessions' messages, the last two commands print the story and the desk's view of it:

```text
Flood hits town

Two people were hurt.

The river rose overnight.
flood.md: free, since Bob finished (turn 2)
  stranded e4a1e29755, by Ann in turn 1:
    | The bridge is closed.
```

Once someone has reviewed that paragraph, `handover dismiss flood.md e4a1e29755` takes it off the list.

## Everyday use
Each colleague works in a terminal of their own, and opens a story with `handover edit flood.md`. Stories are the files in one folder, which is the current one unless `--desk` or `$HANDOVER_DESK` names another. `handover desk` shows who has each story, and who is waiting.

`edit` waits its turn, and opens a working draft in `$VISUAL`, or else `$EDITOR`. The draft becomes the story when you've written it and the editor exits with 0. If it exits with an error, as by vim's `:cq`, the draft is discarded, and is only kept for review. From inside the editor, `handover save` saves it sooner, and `handover yield` hands the story over now. In vim, that's `:w` and then `:!handover save`.

Opening a story that someone else holds files a request for it. There are two ranks, and `--rank correction` goes ahead of `routine`. For breaking news, give a short `--deadline`, which is the time that the holder has to answer. The holder's own `handover edit`, which is called their *wrapper*, answers for them:

| The holder | The wrapper | The story is handed over |
|-|-|-|
| hasn't typed or written for 2 minutes (`--idle`) | yields | at once |
| is working | asks for a moment, and warns the holder | 30 seconds after the deadline |
| is suspended, as by Ctrl-Z | doesn't answer | at the deadline (30 seconds by default) |
| was killed | has lost its lock | at once |

The former holder's editor stays open, and they're told that the story has been handed over. Whatever they write from then on goes to the desk, and not to the story or the next holder.

The exit code is 0 for success, 1 for a failure, 2 for a wrong command line, and 3 if your turn was over.

## What you can rely on
The compiler has proved these, about what each process decides and which calls it makes:
- A story is only written through the folder of the session that has the turn, and no turn begins until the last known holder's folder has been found to be gone. That's the fence against late saves.
- A waiting correction goes before any routine edit, and requests of one rank keep their order.
- Nobody loses a story before a request's deadline, unless they or their wrapper yield it, or their session ends.
- A draft whose save is refused because the turn is over has been kept for review, and the program never removes a draft.

Whatever depends on Linux, on vim or on how processes interleave is only tested. That includes that the kernel refuses a fenced save wherever its session was suspended, and that a crash leaves the story whole. Reading drafts for the desk's list, and most of merging, are also only tested. The last three sections have the full account, and [Limits](#limits) has what's known to fall short.

# The fine print

## Sharing a desk
For several users, give the folder a common group and mode 2770 or 2775, and give the stories that group too. If the folder has been used already, give the hidden folders in it the same group and access.

## Stranded paragraphs
Blank lines separate paragraphs. One is stranded if somebody wrote it in a draft, it hasn't reached the story, and it isn't in the present holder's draft.

A late paragraph that a former holder leaves for 10 seconds, while their session runs, stays listed until it's published or dismissed, even if they reload the draft or write it again without it. One that they have only lengthened may be listed just in its longer form.

## Holding a story while you finish
    :!handover hold 5m

From inside the editor, this has routine requests wait for that long, from 1s to 15m, even past their deadlines. A new hold replaces the last, and a hold ends with your turn. It never delays a correction, and never costs you time that you'd have had without it. Each routine editor who is waiting is told, and the desk shows it:

    flood.md: Ann has it (routine, turn 1, for 8m)
      hold: 4m left
      next deadline in 4m
      waiting 1: Bob (routine, asked to wait a moment)

**A hold is for someone who is working.** If you're away (`--idle`) or suspended, a routine request waits for it only until 30 seconds after its deadline. If that time has already passed, you lose the story as soon as you count as away, or within 10 seconds of being suspended. Renewing the hold, as from a script, doesn't change that.

## Correcting the saved story alone
    handover edit flood.md --as Bob --rank correction --from-saved

This starts from the saved story, so saving can't publish a colleague's unfinished text. The draft that would have been carried is parked. Several can be, and the desk lists them, oldest first, and their paragraphs as stranded:

    flood.md: free, since Bob finished (turn 2)
      parked: Ann's draft from turn 1

The next edit without the option resumes them all, newest first. It says whose they are, and how many paragraphs were left out. A draft stays parked if it or a later turn can't be read, or a later turn has been deleted, and the user is told why. The result is an unsaved draft, and has nothing new to save until you write it.

A parked paragraph is *retracted* if a later turn left it in the saved story, and it has since been cut or changed, there or in the text that the draft is merged into. It has been published, so it doesn't return, isn't stranded and isn't counted as left out.

A paragraph that a later turn left the story without counts as corrected, even if it has since been put back. The draft doesn't remove or replace it. Nor does it move one that a later turn moved too, even if that has been moved back.

A draft returns byte for byte if the text is still the version that it grew from, none of its paragraphs is retracted, and it removes, replaces or moves none that was put back. Otherwise its changes are made to the present text. A change is a run of neighbouring paragraphs that were added, removed or replaced.
- A change is left out whole if a paragraph that it removes or replaces has been changed in the present text, or was put back, or if the present text has added one between them. Its new paragraphs stay on the desk.
- A change that has a retracted paragraph removes nothing. Unless it's left out whole, its other new paragraphs return, before or after what it would have removed.
- An addition follows the paragraph that it followed, or whatever replaced that. Where both added at one place, the draft's come second.
- A paragraph that both added appears once, and one that the present text has dropped never comes back.
- A *repeat* is an added paragraph whose words the draft has elsewhere too, such as a second `* * *`. It's an addition like any other, and correcting an earlier one with those words doesn't stop it returning. If the present text no longer has those words anywhere, it's left out, counted and listed on the desk.
- Paragraphs keep their bytes, and so does the spacing away from the draft's changes. A blank line sets off what it adds.

**Moved and repeated paragraphs** are matched as `diff` matches lines: the longest series that two texts have in the same order is unchanged, and any other paragraph was removed in one place or added in another. A move never loses or doubles a paragraph. It stays where the present text has it if either half of the move is left out, or if the present text has moved any paragraph itself.

## Messages while you edit
Vim shows a request's warning, and anything else that the wrapper tells you, in a popup at the top or the foot of its screen, away from the cursor. It takes no keystroke and moves no text. A message stays for 10 seconds, and then until the cursor has moved. If several don't fit, the newest come first. During a prompt, Ex mode or a shell command, a message is written over the top of the screen, and the popup follows once you're back. A vim that has no popups only gets the first of those.

When a draft is carried, left behind, parked or resumed, vim shows the opening messages in the same way, for 3 seconds. If they don't fit, or vim has no popups, it pages through them and waits for a key.

If a script runs `handover save`, `hold` or `yield` in the background, send its output to a file. What it prints on vim's screen is painted over within a moment.

## Text that was typed and not written
When the editor is vim, what you type is part of the unsaved draft even if you never write it. It needs no setup, and text counts once it has been left alone for 10 seconds, in any mode.
- If you quit without writing while the story is yours, as by `:q!` or `:cq`, it's thrown away. What you type after being told that the story has been handed over goes only to the desk, and stays there when you quit.
- `handover save` and quitting publish only what was written.

## How a late save is stopped
Each session holds an flock on a folder of its own, and saves by renaming a file from that folder onto the story. A takeover removes the folder before the next turn begins. So the kernel refuses the rename, even if the session was suspended just before making it. The queue is kept in the *ledger*, a series of numbered files with no lock that a suspended process could hold. All of this is in `.flood.md.handover/`, beside the story, along with every turn's draft.

Deleting that folder, as `git clean -x` does, loses the drafts and ends every session of the story. An open editor stays open, and its user is told to keep their text elsewhere. If a deletion leaves turns behind that the ledger no longer knows of, the next edit fences their sessions and numbers its turn after them. No draft from before is then carried, resumed or listed.

## Limits
**Access**
- Colleagues are trusted. Whoever can write in the desk's folder can also change a story without `handover`.
- A member of the desk's group whom an access list shuts out of a story can still read its drafts' files.
- A colleague may not get a draft if the story's group isn't the desk's.

**Disks and timing**
- On a full disk, `--from-saved` can go on without parking the draft, which is then only on the desk.
- If the ledger's entries are deleted but its folder stays, a holder who was suspended before making a draft could write into a later turn's folder.
- A save looks for another program's change to the story first, so a change that comes between that look and the save is lost.
- A wrapper takes about a tenth of a second to confirm a hold, so a first hold at the very last instant may come too late.
- Resuming holds all of a story's parked drafts in memory at once, which takes several times their size.

**Editors**
- An editor that exits with an error as it starts discards the draft. One that exits with 0 on a hangup publishes it.
- Unwritten typing is only kept if the editor is called as `vim` or `vi`, with any path and arguments, and `vim --version` shows `+timers`. With any other editor, including vim.tiny, only written text is carried or kept, and its user isn't told so.
- No typing is kept from a buffer that vim encrypts, or in its restricted mode. Typing from the last 10 seconds may be missing.
- With any editor but that vim, a message is printed on the terminal as `write` would print it. That can scroll the screen without the editor knowing, and leave text in the wrong place. Redraw it before you go on, which is Ctrl-L in most editors.

**Parked drafts**
- Only a turn's last save is kept, so a parked paragraph that one turn saved and cut again may return, unsaved. So may one that another program put in the story, if the very next turn cut it.
- A parked paragraph that was published with no blank line above it may return.
- A parked draft is merged into a new story of the same name.
- Past 500 changed paragraphs, a merge may not find the longest series that two texts share.

**The desk**
- The desk doesn't show Latin-1 or direction marks exactly.
- A byte-order mark can make it list a published headline.

## What's proved
The proofs cover what one process decides, and which calls it makes. They don't cover what the kernel does with those calls, how processes interleave, or the helpers that read and write a draft's files.

**The story's file**
- The only call that writes a story is a rename out of the folder of the session that the ledger named for that turn. The editor is another program, and isn't covered. Nor is the script that vim is given.
- No turn is granted until the folder of the last holder that the ledger knows of has been found to be gone. A session's folder is only ever made under a new random name.
- A save takes a lock before it reads the draft, and a draft that's refused because the turn is over, or the story has changed, has been kept for review. That the lock keeps two saves apart is only tested.
- What's saved is what was read from the draft's own file, and never vim's snapshot of the typing. It's never empty or all ASCII white space, and Linux hasn't just said that the file is open for writing. Other white space, the half second's wait, and telling that a draft was only typed, or was resumed and hasn't been written, are only tested.
- Drafts and ledger entries are only written through an open `turns` or `ledger` folder, and a session never opens its story a second time. That this shuts it out after a deletion, and that `save` and `yield` know their own session's turn, are only tested.
- No call removes a draft or a ledger entry, or replaces an entry.

**The queue**
- The story goes to a waiting correction before any routine edit, and within a rank to the earliest request.
- A request stays in line until it's served, or its session's lock is found to be gone.
- Each new holder gets the next number, and only once the last turn has ended, or has been forgotten in a deletion.
- A session looks for forgotten turns before it joins the queue. Forgetting them leaves no draft to carry or resume, and passes over their numbers. Finding their folders, and fencing their sessions, are only tested.

**Deadlines**
- A request has the rank and the deadline from its command line, and its times are readings of the clock that starts at boot.
- A check of the deadlines supersedes the holder exactly when a request is due. That's never before its deadline, counted from the request or the holder's start, whichever is later. It's at most 30 seconds after, except for a routine edit that waits on a correction or a hold. That the checks keep being made is only tested.
- When a wrapper answers for a user who is there, it asks every request for a moment, and none of those is then due until 30 seconds past its deadline.
- A wrapper yields by itself only if someone is waiting and its user counts as away. Telling who is away is only tested.

**Holds**
- A new hold replaces the last, and has the length from its command line. Nothing else moves the time at which it runs out. An editor can only put its own turn on hold, and each turn begins without one.
- A hold never makes a request due sooner. Once it has run out, nobody waits for it.
- A hold doesn't change when a correction is due, or whether a wrapper yields to one. A correction may still wait longer than it would have, since a routine request with an earlier deadline no longer ends the turn for it.
- No routine request is due during a hold that was confirmed in the last 10 seconds, where the start of the turn counts as the first time. Only the holder's wrapper confirms a hold, and making or renewing one doesn't. The wrapper does so as it answers requests for a user who is there, if 5 seconds have passed since the last time.
- If those 10 seconds have passed, or the wrapper finds its user away, a hold keeps a routine request waiting until it runs out or until 30 seconds after the request's deadline, whichever comes first.
- These are only tested: that `handover hold` records the hold, that the wrapper keeps answering, the limits on a hold's length, the exit codes, the messages and the desk's lines.

**Drafts**
- The draft to carry is that of the last holder to have opened one, unless they discarded it while they had the story, or turns have been forgotten since.
- Unless it's opened with `--from-saved` or resumes another, a new draft starts as that one, which is first kept for review. It's only passed over if it has nothing new, is blank or can't be read whole, or grew from another version of the story. Telling whether it's blank or half written, and which version it grew from, are only tested.
- Vim's snapshot of the typing is preferred to the written draft, unless it's blank or the draft's file has a later time. Making that snapshot, and dropping it at `:q!`, are only tested.
- A draft only counts as whole if it was set aside at the handover, or else if its editor wasn't found to be cut off, and it's vim's snapshot or Linux said that nobody had it open for writing. Any other that's carried is marked for a warning. Setting a draft aside, telling that an editor was cut off, and printing the warning are only tested.
- A paragraph of a turn is found stranded exactly if it isn't in the story, wasn't in the story as that turn or a later one left it, isn't in the holder's draft, and hasn't been dismissed. Those paragraphs go by their text. Finding a parked draft's repeats, which are listed as well, is only tested. Every turn that hasn't been forgotten is looked at, and one that can't be read counts as a problem. Keeping a former holder's late paragraphs, reading the drafts, splitting them into paragraphs, leaving a carried paragraph to the turn that wrote it, and printing the list are only tested.

**Parking**
- A draft that's opened with `--from-saved` starts as the story's text. A draft is only parked once it has been stored, and keeps its warning. That such an edit parks the draft that would have been carried, and leaves earlier ones parked, is only tested.
- Unless turns are forgotten, the list of parked drafts only changes in the ledger entry that makes the holder's new draft the one to carry, once that draft has been created, and any repeats that were found to be left out have been recorded.
- Resuming merges every parked draft, unless reading it or a later turn fails, or a later turn is found to have been deleted. A draft only leaves the list if it has been merged, and the new draft is the last merge's result. That the merges go newest first, that they keep the carried draft and each other's work, and that a warning reaches the user are only tested.
- A merge returns a draft byte for byte if the present text is the version that it grew from, and nothing was found to be retracted or put back.
- In any other merge, the step that picks paragraphs to add never picks a retracted one, a repeat that was found to have been published, or one whose words the present text has lost since the draft began. Giving that step the right paragraphs, and building the text from its answer, are only tested.
- Searching a later version for what it lacks finds each of the draft's removed paragraphs whose words it doesn't have, and none whose words it has as often. Comparing moves, that every later turn is compared, and that the merge then leaves those paragraphs alone, are only tested.
- The other rules of merging are only tested: that a draft's new paragraphs return, that a correction's own stay, and that a retracted one displaces nothing.
- A draft's new paragraph counts as retracted exactly if a later turn left it in the story, and the story or the present text lacks it. No later turn is passed over. Reading what one turn left, and finding the draft's new paragraphs, are only tested.

## What's checked as it runs
A ledger entry is refused as damaged if its queue is out of order, or it counts more turns or requests than there have been entries.

## What's only tested
Besides the jobs named above, it's only tested that the kernel refuses a fenced save, that the ledger keeps every change when processes race, that a lock shows who is alive, and that a crash leaves the story whole.
- Most tests run the whole program on a simulated machine, with the helpers in src/newsroom.tests, and are filed by subject. src/session.tests, saving.tests, carry.tests, wrapper.tests and stranded.tests suspend or kill a session, a request, a save, a takeover and a dismissal at each of their file operations. The first also tries kills, power cuts and failing disks during a takeover. src/late.tests draws a former holder's late edits and pauses.
- src/deletion.tests deletes the hidden folder at each file operation of a session, a takeover, a save, a hold and a yield. It also deletes parts of it: the ledger's last entries, the ledger and drawn files, the turns after a parked draft, and the ledger at each file operation of a session.
- src/holds.tests times holds on that machine, for holders who are working, away, suspended and killed. It suspends a hold at each file operation while a correction takes the story, and a takeover at each while a hold is made.
- src/model.tests compares the program with a plain model of the rules, over generated runs of up to 24 actions, and every pair of ways for two turns to end. It uses the real merge, and the real matching of repeats.
- src/parking.tests kills, suspends and cuts the power to a session at each file operation of parking and resuming. It also kills a save that publishes a parked paragraph at each of its own, and draws drafts and later corrections, to look for a correction that resuming undoes, or an addition that it loses.
- src/merge.tests compares merging with a plain model where nothing is moved or repeated. For moves and repeats, it tries every pair of small texts for a correction that's undone or a paragraph that's lost or doubled.
- The scripts in test/ use real processes. One holds a save at its rename with strace, one queues 40 colleagues for a story of 1 MB, one resumes ten drafts of it, and one runs the takeover at the top of this page.
- test/vim_typing_basics.sh and test/vim_typing_modes_and_exits.sh drive real vim on a terminal, in its different modes and through each way for a turn to end. They've been run with vim 9.0, and are skipped if there's no vim. test/vim_messages_at_opening.sh reads the opening messages off its screen, and also needs tmux. So does test/vim_messages_while_editing.sh, which compares the screen and the text, in each mode, with those of a vim that's told nothing. A vim without popups hasn't been tried.
- test/sharing.sh stands in for a second user, by running without root's privileges on files that have another owner. It's skipped unless it's run as root. Two real accounts haven't been tried.
