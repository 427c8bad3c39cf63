# Hand Over the Story
`handover` lets an urgent editor take a news story from whoever has it open. The unsaved draft comes along, the former holder's late saves are refused, and the desk sees any paragraphs that were stranded. It runs on Linux, for colleagues who share one machine, and needs no daemon.

Build it with `stet release`, and put out/main on your PATH as `handover`.

## Using it
Stories are the files in one folder: this one, or the one that `--desk` or `$HANDOVER_DESK` names.

    handover edit flood.md --as Ann                                   # a reporter opens the story
    handover edit flood.md --as Bob --rank correction --deadline 10s  # an editor needs it
    handover desk                                                     # who has what

`edit` waits its turn, and opens a working draft in `$VISUAL` or `$EDITOR`. The draft becomes the story when you've written it and the editor exits with 0. From inside the editor, `handover save` saves it sooner, and `handover yield` hands the story over now. In vim, that's `:w` and then `:!handover save`.

When someone asks for a story, the holder's wrapper answers:

| The holder | The wrapper | The story is handed over |
|-|-|-|
| hasn't typed or written for 2 minutes (`--idle`) | yields | at once |
| is working | asks for a moment, and warns the holder | 30 seconds after the deadline |
| is suspended, as by Ctrl-Z | doesn't answer | at the deadline (30 seconds by default) |
| was killed | has lost its lock | at once |

The former holder's editor stays open. Whatever they write from then on goes to the desk, and not to the story:

    $ handover desk
    flood.md: Bob has it (correction, turn 2, for 5s)
      stranded e4a1e29755, by Ann in turn 1:
        | The bridge is closed.
    $ handover dismiss flood.md e4a1e29755

Text that an editor has never written to the draft can't be carried or kept.

The exit code is 0 for success, 1 for a failure, 2 for a wrong command line, and 3 if your turn was over.

For several users, give the folder a common group and mode 2770 or 2775. Colleagues are trusted: whoever can write there can also change a story without `handover`.

## How a late save is stopped
Each session holds an flock on a folder of its own, and saves by renaming a file from that folder onto the story. A takeover removes the folder before the next turn begins. So the kernel refuses the rename, even if the session was suspended just before making it. The queue is a series of numbered files, with no lock that a suspended process could hold. All of this is in `.flood.md.handover/`, beside the story, along with every turn's draft.

## What's proved
These are about the rules, given the times, the locks and the paragraphs that are passed to them.
- The story goes to a waiting correction before any routine edit, and within a rank to the earliest request. Filing a request loses no other.
- Each new holder gets the next number, and only once the last turn has ended.
- No turn is granted until the call that fences the last holder has reported success.
- A check of the deadlines supersedes the holder exactly when a request is due. That's never before its deadline, counted from the request or the holder's start, whichever is later. It's at most 30 seconds after, except for a routine edit that waits on a correction.
- A wrapper yields by itself only if someone is waiting and its user counts as away.
- Each paragraph of a turn is listed as stranded unless it's in the story, was in the story as that turn or a later one left it, is in the holder's draft, or has been dismissed.

## What's only tested
Everything that touches the system: that the fence stops a save, the ledger, the locks, telling who is away, carrying a draft, and reading drafts and splitting them into paragraphs.
- src/main.tests runs the program on a simulated machine. It suspends a session at each of its file operations while a colleague takes over, and tries kills, power cuts and failing disks during a takeover.
- The scripts in test/ use real processes. One holds a save at its rename with strace, and one queues 40 colleagues for a story of 1 MB.
- The permissions for sharing are checked by their modes, and haven't been tried with a second user.
