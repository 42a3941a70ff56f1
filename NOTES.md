# Notes

## Open questions
SPEC.md is a brief, so these were decided here. README.md has more on most of them.
- **Must the wavefront fill every tile of the table?** It's taken that it needn't. Tiles that no best
  alignment can cross are left out, and the rest are filled as SPEC.md says. On a good reading that
  leaves thousands of small pieces, each with a wavefront of its own on one thread, and threads share a
  wavefront only in a large piece. To fill every tile, have `aligner.align` just return `walk.align`.
  The output is the same, and 600,000 words take about 6 s in place of 64 ms.
- **What does a transcript look like?** It's taken to be lines of `START END WORD`, in seconds.
- **What are the scores?** A match earns 4, a misheard word costs 2, and a run of skipped or extra
  words costs 5 however long it is.
- **Which take of a retake gets the highlight?** The last one, if they score the same. But if a word of
  it was misheard, an earlier take can win, and the highlight then waits through the retake.
- **Which languages must work?** One set of rules is used for all. So Turkish `İ` and `ı` don't match
  `i` and `I`, Thai isn't split into words, and only ASCII digits join across a point or a comma. Such
  words come out as estimated. The other way round, `1,5` matches `15`, and `2²` matches `22`.
- **Is it enough that very poor or reordered readings are slow?** They leave too few pins, so a book of
  600,000 words whose halves were recorded in the wrong order takes about 7 s and 104 MB.
- **Is a misheard word "a word with no match"?** Yes. It's marked as estimated, although it gets the
  times of the word that was heard in its place.
- **May a transcript's own times run backward?** No. It's refused, since the usual cause is chapters
  whose clocks each start at zero, and no repair would give right times. Words may overlap.

## Rules that must always hold
1. No other alignment of my book and transcript has a better score.
2. I get the same output, ties included, however many threads I use.
3. Every word of my book appears once, and in order.
4. The highlight never goes back in time: no word ends before it starts, or starts before the word
   before it has ended.
5. A word is marked as estimated unless the narrator was heard to say that very word at that time.
6. A whole book fits in a small memory, because the table itself is never kept.
7. When the score allows a choice, the last word of my recording goes to the earliest place in the book.

## Other rules
- A transcript's times are rounded to the nearest millisecond, and can't be over 9 trillion seconds,
  so that any JSON reader gets the report's exactly. They're read to about 15 digits, so one of over a
  trillion seconds may be a millisecond out.
- Both files may have a byte-order mark and CR LF line ends. A word's `offset` counts those bytes.
- A transcript is refused if a line ends in any other way, such as with CR alone, and more text follows.
  In a book those only part words, and a passage's `line` counts LFs.
- A transcript's blank lines are ignored, and so are the times of a line whose text has no word, such
  as `♪`. A line with no text at all is refused.
- Two transcript lines may start at the same time. The first one then lasts no time.
- Soft hyphens, joiners and other invisible characters don't split a word, and don't count in a match.
  A zero-width space does split one.
- Skipped words before the first pair share the time from 0, and those after the last pair share the
  time up to the transcript's end. With an empty transcript, every time is 0.
- A passage is `skipped` if most of its unmatched words were skipped, `retake` or `extra` if most are
  extra, and otherwise `misheard`. It's a `retake` if at least half of its heard words are next to a
  word that they're also next to in the nearby part of the book.
