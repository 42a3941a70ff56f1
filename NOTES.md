# Notes

## Open questions
None.

## Rules that must always hold
A word's *spoken form* comes from `--spoken` or `--numbers`. The *spoken texts* are the book and the
transcript with each such word replaced by its form. With neither option, they're the texts as written.

1. No other alignment of the spoken texts has a better score.
2. I get the same output, ties included, however many threads I use.
3. Every word of my book appears once, in order and as written.
4. The highlight never goes back in time: no word ends before it starts, or starts before the word
   before it has ended.
5. A word is marked as estimated unless the narrator was heard to say all of it, unbroken, at just its
   time before any hold. That means its spoken form, if it has one. It's also marked if only part of a
   transcript word that it was paired with matches the book.
6. A whole book fits in a small memory, because the table itself is never kept.
7. When the score allows a choice, the last spoken word of my recording goes to the earliest place in
   the book.
8. `--min-highlight` changes nothing in the report but the ends of words. It never shortens a word, or
   holds one past the end of the transcript's last word.
9. A transcript line with valid times and only tags, other than `unk`, never changes the report,
   wherever I add it.

## Other rules
- A transcript's times are rounded to the nearest millisecond, and can't be over 9 trillion seconds,
  so that any JSON reader gets the report's exactly. They're read to about 15 digits, so one of over a
  trillion seconds may be a millisecond out.
- Both files may have a byte-order mark and CR LF line ends. A word's `offset` counts those bytes. A
  transcript may begin with two such marks.
- A transcript is refused if a line ends in any other way, such as with CR alone, and more text follows.
  That holds inside a tag too. In a book those only part words, and a passage's `line` counts LFs.
- `<unk>` and `[unk]` may mix cases, as in `<Unk>`, but `<unk >` is an ordinary tag. They match a book's
  "unk", and a list's entry for it.
- To spot a confidence, a line's fields are counted as they're written, tags and all. So `0 1 <sil> 0.9`
  is refused, and in `0 1 the <sil> 0.9` the number is speech.
- A transcript's blank lines are ignored. A line with times and no text at all is refused.
- Two transcript lines may start at the same time. The first one then lasts no time.
- Soft hyphens, joiners and other invisible characters don't split a word, and don't count in a match.
  A zero-width space does split one.
- Skipped words before the first pair share the time from 0, and those after the last pair share the
  time up to the transcript's end. With an empty transcript, every time is 0.
- A passage is `skipped` if most of its unmatched words were skipped, `retake` or `extra` if most are
  extra, and otherwise `misheard`. It's a `retake` if at least half of its heard words are next to a
  word that they're also next to in the nearby part of the book.
- In a `--spoken` list, only LF ends a line, and a line is blank only if it has nothing but white space.
  So a line of punctuation is refused.
- If an entry's right side has a word with a spoken form, the line that's named is that entry's. That
  word may be the entry's own left side, as in `no = no no`.
- The list is read first, so its fault is the one that's reported if another file has one too.
