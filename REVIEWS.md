# Reviews

## 2027-01-07, of commit 908ab98
One small bug was found. No wrong score, wrong time, lost word or panic was.

### What was tried
- About 27,000 random books of up to 6,000 words, against a separate model with a whole table. They
  mixed skips, retakes, refrains, single chapters, ties, odd Unicode, overlapping times, every option
  and 1 to 9 threads. Every report agreed, though the model didn't tell `retake` from `extra`.
- Every Unicode character in a book, odd times and options, and words and bad lines at chunks' edges.
- Links, pipes, the report piped back in, and a full, closed or slow output. A book that was replaced,
  rewritten or cut short during a run always gave the old file's report or the new one's.
- Books of up to 2 million words: Chinese on one line, Russian, half refrain, abridged, read twice, and
  with a list of 500,000 entries. The slowest took under 10 seconds.

### Bug: a line with no word is refused for its times (minor)
- **Input:** the book `Hello`, and a transcript of the two lines `5 4 ♪` and `6 7 hello`.
- **Right answer:** exit 0, with "Hello" lit from 6000 to 7000. NOTES.md says that the times of a line
  whose text has no word are ignored, and with `9 10 ♪` as the first line they are.
- **What it did:** exit 1, with "line 1 of the transcript: the word ends before it starts".

### For the owner to decide
These follow the rules as they stand, but could hurt a user.

1. **One dropped word can still send a chapter's end to the book's last page.** With the book "It was
   very dark. Then the woods grew dark." and the transcript "it was dark", the book's last word gets
   the time, unmarked, and the first "dark" is estimated. One long skip costs less than two short ones,
   so it's no tie, and the rule for ties can't help. A word dropped inside a closing refrain moves the
   rest of the refrain. A chapter's start does the same: with "The owl flew home. The big dog ran off."
   and "the dog ran off", the book's first word lights. A skipped passage is listed, as it would be
   anyway. README.md said that a chapter's recording ends in that chapter, and now gives this limit.
   Should unread text at either end of the book cost nothing?
2. **`--min-highlight` does nothing for a word with no pause after it.** With 200, an "a" heard from 900
   to 970 keeps its 70 ms if the next word starts at 970. So a transcript whose words all touch gains
   nothing. This is the open question in NOTES.md.
3. **Nor does it help just before a skipped word.** With "a very big dog", "a" heard from 1000 to 1070
   and "big" from 2000, "a" keeps its 70 ms, while "very", which nobody said, is lit for 930.
4. **A fourth column in the transcript is taken for speech.** `0 0.4 the 0.98`, with a recognizer's
   confidence, lights "the" for only 200 ms, unmarked. The only sign is passages of extra numbers.
5. **A list entry also serves words that differ in case or apostrophes.** `US = united states` applies
   to "us", and `we'll = we will` to "well". Also, "We're" heard as "were" isn't marked.
6. **Some spellings never match what's heard,** and so are estimated: a word with a footnote mark
   (`dog¹`), `Don‘t` with an opening quote, `Hawaiʻi` heard as `hawai'i`, and Hebrew or Arabic with
   vowel marks heard without them. `1,2,3` is one word, which `--numbers` takes for 123.
7. **Much extra speech is slow, even in a good reading.** 1,800,000 words with 4% misheard and 180,000
   extra in one stretch took 9.5 s and 145 MB. README.md gives 185 ms and 56 MB with no such stretch.
