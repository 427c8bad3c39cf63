# Reviews

## 2027-01-07, at 1430a1a
Three bugs, all in parked drafts or the stranded list. None overwrites the story by itself. Below, ` / ` separates paragraphs, and the story starts as `Flood hits town / Twelve people were hurt. / The river rose overnight.` unless another is given.

### Bugs
**1. A retracted paragraph still displaces the one it replaced, if it was also moved. That undoes a saved correction, without warning.**
- Input: Ann rewords the toll and moves it down, to `Flood hits town / The river rose overnight. / Twenty people were hurt.`, writes and yields. Bob opens with `--from-saved`, and saves that same text. Di opens with `--from-saved --rank correction`, and saves the original three paragraphs. Cy opens without the option.
- Right answer: Cy starts from Di's three paragraphs, as he does if Ann rewords the toll in place. The ticket says that a retracted paragraph "doesn't return or displace anything", even if the story is again the version that the draft grew from. Rule 12 says that resuming never undoes a saved correction.
- What it did: Cy starts from `Flood hits town / The river rose overnight.`, with no toll at all. He's told that 0 paragraphs were left out, and nothing is stranded. Writing that draft published it. Moving the toll to the top does the same. README.md's rules for changes allow this, since they count the removal as a change of its own, but the ticket and rule 12 don't.

**2. A parked draft loses a paragraph that it added, if a correction changed or cut another copy of the same words.**
- Input: the story is `Flood hits town / North / No injuries. / South / No injuries.` Ann adds `East / No injuries.` at the end, writes and yields. Bob opens with `--from-saved`, changes North's line to `Two hurt.`, and saves. Cy opens without the option.
- Right answer: Cy's draft ends with `East / No injuries.`, or else that line is counted as left out and shown on the desk. Rule 13 says that each paragraph I added is in the new draft or kept for the desk. Bob changed nothing near it, and the story still has those words under South.
- What it did: the draft ends with a bare `East`. Cy is told that 0 paragraphs were left out, and the desk never lists the line. Likewise, Ann's new `* * *` before a new section is dropped if Bob has cut an earlier section and its `* * *`.

**3. In a story with a byte-order mark, the desk lists paragraphs that aren't stranded.** This is minor.
- Input: the story begins with a UTF-8 byte-order mark, which every draft keeps. Ann adds `BREAKING` as a new first paragraph, writes and yields. Run `handover desk`.
- Right answer: only `BREAKING` is stranded, since the headline is in the story.
- What it did: it also lists `Flood hits town`, as stranded by Ann. If Bob then publishes her new first paragraph at the end of the story, and Di cuts it, that stays listed too. The ticket says that it isn't stranded.

### For the owner to decide
Each of these was seen. They follow from README.md or NOTES.md, but could hurt someone.
- **Should "John Smith" return if it was published and corrected in one turn?** In case 8, have Bob add it, run `handover save`, change it to "a man", write and quit. Cy starts from `Police have arrested a man. / Police have arrested John Smith.`, with no warning, and the desk lists the old one as stranded once he quits. It also returns if Bob publishes it with no blank line above, and Di corrects it there.
- **Should a cut be made again after a correction has reversed it?** Ann's parked draft cuts the toll. Bob publishes the same cut, and Di restores the toll as a correction. Cy's draft lacks it, and he's told that 0 paragraphs were left out. README.md's byte-for-byte rule asks for this, and rule 12 forbids it.
- **Should a hold lapse while its holder reads or is on the phone?** With `--idle 45s`, a hold of 10m and a request with a deadline of 1s, Ann was warned of a takeover "within 600s". At 40 seconds the desk had `next deadline in 9m`, and she lost the story at 45. By default that takes 2 quiet minutes.
- **May a hold make a correction wait longer than it otherwise would?** Bob's routine request had a deadline of 1s, and Cy's correction one of 60s. Cy got the story at 91 seconds with a hold, and at 32 without. Case 3 implies this, but the ticket also says that a hold never delays a correction.
- **Should an editor that fails to start discard other people's drafts?** With `EDITOR='vim --nope'`, vim's exit code counts as `:cq`. Ann's parked draft, which that turn had resumed, was then neither carried nor parked, and her paragraph was only on the desk.

### Tried, with no bug found
All of it used the built program and real processes, under one account.
- The ticket's case 8, and case 1's times and messages. For holds, 15 ways to write a length, a request long after the hold began, and holders who were suspended, killed or making a correction.
- Three runs of 150 overlapping sessions that saved, yielded, held, parked, discarded, and were stopped or killed at random. No written paragraph was lost or doubled.
- Merges of up to 200,000 paragraphs that were reworded, shuffled, moved in blocks or heavily repeated. Each took under a second.
- Unwritten typing in real vim, 21 ways, including prompts, a shell, splits, odd file names, Latin-1 and UTF-16. It was carried unless she had just written it to another file by `:saveas`, or with `cpo+=+`.
- Odd names for stories and people, a link, a pipe, a story that was changed or replaced during a turn, and a ledger entry that was cut short. The last stops the story's edits, with an error that names the file.

## 2027-01-07, at 1311b53
A second review, which looked where the first didn't: at vim's screen, permissions, deletions that fail partway and a full disk. It found six more bugs. The notation and the starting story are as above. A second user was played as in test/sharing.sh, and not by a real account.

### Bugs
**1. A request's warning shifts vim's screen by a line, so the holder cuts the wrong line.**
- Input: the story has 60 lines, from `Line 1.` to `Line 60.` Ann has it in vim with no vimrc, in a tmux window of 100 by 24. She types `Go` and `The mayor `, and Bob asks for the story. She goes on with `resigned.`, Escape and `5k`, which shows the cursor on `Line 57.` She types `dd` and `:wq`.
- Right answer: the line under the cursor is cut. With no request, the same keys show the cursor on `Line 56.` A warning that tells her to finish mustn't misplace the edits that she finishes with.
- What it did: the story was published without `Line 56.`, and with `Line 57.` After `dd`, her screen showed 55, 55 and 58, so the cut seemed to have worked. The warning had scrolled the text up without vim knowing, and `resigned.` appeared inside the warning. All it takes is to be typing on the screen's last line of text.

**2. After a deletion that fails partway, an old draft is carried in place of the last holder's. That undoes saved corrections, without warning.**
- Input: the story has mode 600. Ann adds `Police have arrested John Smith.`, writes and yields. She opens it again, changes the name to "a man", saves, and shares the story with `chmod 660`. A colleague runs `git clean -xfd`, or `rm -rf` on the hidden folder. Either complains that it can't remove her two private turns, and removes the rest. Ann opens the story, as turn 1 again, adds `The bridge is closed.`, writes and yields. She then opens it once more.
- Right answer: she starts from the draft that she just yielded, with "a man" and the bridge, by rule 3. Refusing to use the damaged folder would also do.
- What it did: she starts from the draft from before the deletion, with "John Smith" and no bridge. She's only told that it hasn't been saved, and writing it published the name again.
- The same happens to a shared story if just `ledger/` is removed, as someone might do about a damaged entry. There it happened even when the new turn 1 saved the bridge and quit. The next turn's write then took the bridge out of the story, and the desk listed nothing.

**3. Someone whom an access list shuts out of a story can read its drafts.**
- Input: the desk has mode 2770. The story has the desk's group, and an ACL for its owner and one colleague alone, as from `chmod 600` and `setfacl -m u:bob:rw`. Ann adds a paragraph, writes and yields. Another member of the group reads `.flood.md.handover/turns/N/sealed`.
- Right answer: access is denied, as it is for the story. NOTES.md says that a turn's drafts are closed to those who couldn't read the story when it began.
- What it did: `cat` printed the whole story, and her unsaved paragraph.

**4. `:e!` erases a former holder's typing from the desk.**
- Input: Ann is in vim with `--idle 1s`, and Bob takes the story and saves a change. She types a last paragraph, `Late quote.`, and leaves it for 11 seconds. The desk lists it as stranded. She types `:e!`, as she might in the hope of seeing Bob's version, and then `:q`.
- Right answer: it stays on the desk, as it does after `:qa!` or `:bd!`. Rule 9 only lets her throw typing away while the story is hers, and she has been told that what she writes is kept for review.
- What it did: the desk no longer lists it, though nobody dismissed it, and no file in the desk's folder has it. Her session says "nothing new to save".

**5. A colleague who may read and write a story doesn't get its draft, if the story's group isn't the desk's.**
- Input: the desk has mode 2770. The story has mode 660 and another group, which Ann and Bob are both in, as when it was moved there by `mv`. Ann adds `The bridge is closed.`, writes and yields. Bob opens the story.
- Right answer: he starts from her draft, by rule 3. NOTES.md only makes an exception for those who couldn't read the story.
- What it did: he starts from the saved story, and is told "access is denied". His `handover desk` exits with 1, and doesn't show her paragraph. Ann doesn't get the draft back when she opens the story after him.

**6. On a full disk, `--from-saved` can drop the draft that it should park.**
- Input: Ann adds `The bridge is closed.`, writes and yields. Bob opens with `--from-saved` and quits, under `strace -f -e inject=write,pwrite64,writev:error=ENOSPC:when=3`, which fails his third write. Cy opens without the option.
- Right answer: Cy starts from Ann's draft, as he does if any other one of Bob's writes fails. NOTES.md says that if it can't be set aside, "as on a full disk, the edit fails and the draft is still to be carried".
- What it did: Bob is told that the draft isn't carried along because the disk is full, and his edit goes on and exits with 0. Nothing is parked, Cy starts from the saved story, and Ann's work is only kept for review. It also happens without strace, if her draft has 400 more paragraphs and Bob's files are limited to 8 KB.

### For the owner to decide
Each of these was seen.
- **Should a parked draft be merged into a new story that reuses the name?** With Ann's draft parked, flood.md was removed and written afresh as `A new story about basements`. Cy started from that and `The bridge is closed.` He was told that he was resuming her draft.
- **Should the desk show a stranded paragraph exactly?** In a Latin-1 draft, the `é` and `£` of `café £1m` each show as `�`. So do the direction marks in UTF-8 Hebrew. Text that's copied back from the desk is then wrong.
- **Should a hangup of the editor alone publish its draft?** `ed` exits with 0 when it's sent SIGHUP, so what Ann had written so far became the story. With SIGTERM it didn't.

### Tried, with no bug found
- The times and exit codes of the ticket's cases 2 to 7, with real processes.
- 100 waiting requests of both ranks, which were served in the right order.
- A story of 48 MB, a draft that stayed parked for 1,500 turns, and a desk of 20,000 files. Each command took about a second or less. Dismissing 5,000 paragraphs took 4 seconds.
- 100 saves, some while a program kept rewriting the draft. None published part of one.
- `chmod -R`, `chgrp -R` and a backup by hard links, while a holder only looked at a carried draft. It wasn't published.
- Ctrl-Z in vim, a takeover and `fg`. Ann's typing was carried, the notice was on her screen, and her save was refused.
- A story that was renamed during a turn, one story opened from another's editor, the desk's list piped into a draft, paragraphs that look like that list or have escape codes, and deadlines of centuries. A save keeps the story's ACL and extended attributes.
