# Reviews

## 2027-01-07, at 1430a1a
Three bugs, all in parked drafts or the stranded list. None overwrites the story by itself. Below, ` / ` separates paragraphs, and the story starts as `Flood hits town / Twelve people were hurt. / The river rose overnight.` unless another is given.

### Bugs
**1. A retracted paragraph still displaces the one it replaced, if it was also moved. That undoes a saved correction, without warning.**
- Input: Ann rewords the toll and moves it down, to `Flood hits town / The river rose overnight. / Twenty people were hurt.`, writes and yields. Bob opens with `--from-saved`, and saves that same text. Di opens with `--from-saved --rank correction`, and saves the original three paragraphs. Cy opens without the option.
- Right answer: Cy starts from Di's three paragraphs, as he does if Ann rewords the toll in place. The ticket says that a retracted paragraph "doesn't return or displace anything", even if the story is again the version that the draft grew from. Rule 12 says that resuming never undoes a saved correction.
- What it did: Cy starts from `Flood hits town / The river rose overnight.`, with no toll at all. He's told that 0 paragraphs were left out, and nothing is stranded. Writing that draft published it. Moving the toll to the top does the same. README.md's rules for changes allow this, since they count the removal as a change of its own, but the ticket and rule 12 don't.

**2. A parked draft loses a paragraph that it added, if a correction changed or cut another copy of the same words.**
- Input: the story is `Flood hits town / North / No injuries. / South / No injuries.` Ann adds `East / No injuries.` at the end, writes and yields. Bob opens with `--from-saved`, changes North's line to `Two hurt.`, and saves. Cy opens without the option.
- Right answer: Cy's draft ends with `East / No injuries.`, or else that line is counted as left out and shown on the desk. Rule 13 says that each paragraph I added is in the new draft or kept for the desk. Bob changed nothing near it, and the story still has those words under South.
- What it did: the draft ends with a bare `East`. Cy is told that 0 paragraphs were left out, and the desk never lists the line. Likewise, Ann's new `* * *` before a new section is dropped if Bob has cut an earlier section and its `* * *`.

**3. In a story with a byte-order mark, the desk lists paragraphs that aren't stranded.** This is minor.
- Input: the story begins with a UTF-8 byte-order mark, which every draft keeps. Ann adds `BREAKING` as a new first paragraph, writes and yields. Run `handover desk`.
- Right answer: only `BREAKING` is stranded, since the headline is in the story.
- What it did: it also lists `Flood hits town`, as stranded by Ann. If Bob then publishes her new first paragraph at the end of the story, and Di cuts it, that stays listed too. The ticket says that it isn't stranded.

### For the owner to decide
Each of these was seen. They follow from README.md or NOTES.md, but could hurt someone.
- **Should "John Smith" return if it was published and corrected in one turn?** In case 8, have Bob add it, run `handover save`, change it to "a man", write and quit. Cy starts from `Police have arrested a man. / Police have arrested John Smith.`, with no warning, and the desk lists the old one as stranded once he quits. It also returns if Bob publishes it with no blank line above, and Di corrects it there.
- **Should a cut be made again after a correction has reversed it?** Ann's parked draft cuts the toll. Bob publishes the same cut, and Di restores the toll as a correction. Cy's draft lacks it, and he's told that 0 paragraphs were left out. README.md's byte-for-byte rule asks for this, and rule 12 forbids it.
- **Should a hold lapse while its holder reads or is on the phone?** With `--idle 45s`, a hold of 10m and a request with a deadline of 1s, Ann was warned of a takeover "within 600s". At 40 seconds the desk had `next deadline in 9m`, and she lost the story at 45. By default that takes 2 quiet minutes.
- **May a hold make a correction wait longer than it otherwise would?** Bob's routine request had a deadline of 1s, and Cy's correction one of 60s. Cy got the story at 91 seconds with a hold, and at 32 without. Case 3 implies this, but the ticket also says that a hold never delays a correction.
- **Should an editor that fails to start discard other people's drafts?** With `EDITOR='vim --nope'`, vim's exit code counts as `:cq`. Ann's parked draft, which that turn had resumed, was then neither carried nor parked, and her paragraph was only on the desk.

### Tried, with no bug found
All of it used the built program and real processes, under one account.
- The ticket's case 8, and case 1's times and messages. For holds, 15 ways to write a length, a request long after the hold began, and holders who were suspended, killed or making a correction.
- Three runs of 150 overlapping sessions that saved, yielded, held, parked, discarded, and were stopped or killed at random. No written paragraph was lost or doubled.
- Merges of up to 200,000 paragraphs that were reworded, shuffled, moved in blocks or heavily repeated. Each took under a second.
- Unwritten typing in real vim, 21 ways, including prompts, a shell, splits, odd file names, Latin-1 and UTF-16. It was carried unless she had just written it to another file by `:saveas`, or with `cpo+=+`.
- Odd names for stories and people, a link, a pipe, a story that was changed or replaced during a turn, and a ledger entry that was cut short. The last stops the story's edits, with an error that names the file.
