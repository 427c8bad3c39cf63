# Notes

## Open questions
- **Does a moment outlast a request's deadline?** Here it does. The deadline is the time that the holder has to answer, and asking for a moment adds 30 seconds to it.
- **May a routine edit take a story from someone who's making a correction?** Here it may only once the correction's wrapper stops asking for moments, as it does when it's idle or suspended.
- **Are there more ranks than `correction` and `routine`?** The spec names no others, so breaking news is a short deadline and not a rank.

## Rules that must always hold
1. Once a story has been taken from me, nothing that my session does can overwrite it, wherever that session was suspended.
2. A paragraph that I wrote to my draft, and that didn't reach the story, is kept for the desk to review.
3. When I take a story over, I start from the last holder's unsaved draft.
4. A correction gets the story before any routine edit, and nobody of my rank who asked after me gets it before me.
5. Nobody who is away, suspended or dead can keep me from the story past my deadline and one moment.
6. The story isn't taken from me before someone's deadline has passed, unless my wrapper yields it.
7. Whatever crashes, the story is one whole saved version, and no two turns have the same number.
