# Reviews

## 2027-01-07, of commit 908ab98
One small bug was found. No wrong score, wrong time, lost word or panic was.

### What was tried
- About 27,000 random books of up to 6,000 words, against a separate model with a whole table. They
  mixed skips, retakes, refrains, single chapters, ties, odd Unicode, overlapping times, every option
  and 1 to 9 threads. Every report agreed, though the model didn't tell `retake` from `extra`.
- Every Unicode character in a book, odd times and options, and words and bad lines at chunks' edges.
- Links, pipes, the report piped back in, and a full, closed or slow output. A book that was replaced,
  rewritten or cut short during a run always gave the old file's report or the new one's.
- Books of up to 2 million words: Chinese on one line, Russian, half refrain, abridged, read twice, and
  with a list of 500,000 entries. The slowest took under 10 seconds.

### Bug: a line with no word is refused for its times (minor)
- **Input:** the book `Hello`, and a transcript of the two lines `5 4 ♪` and `6 7 hello`.
- **Right answer:** exit 0, with "Hello" lit from 6000 to 7000. NOTES.md says that the times of a line
  whose text has no word are ignored, and with `9 10 ♪` as the first line they are.
- **What it did:** exit 1, with "line 1 of the transcript: the word ends before it starts".

### For the owner to decide
These follow the rules as they stand, but could hurt a user.

1. **One dropped word can still send a chapter's end to the book's last page.** With the book "It was
   very dark. Then the woods grew dark." and the transcript "it was dark", the book's last word gets
   the time, unmarked, and the first "dark" is estimated. One long skip costs less than two short ones,
   so it's no tie, and the rule for ties can't help. A word dropped inside a closing refrain moves the
   rest of the refrain. A chapter's start does the same: with "The owl flew home. The big dog ran off."
   and "the dog ran off", the book's first word lights. A skipped passage is listed, as it would be
   anyway. README.md said that a chapter's recording ends in that chapter, and now gives this limit.
   Should unread text at either end of the book cost nothing?
2. **`--min-highlight` does nothing for a word with no pause after it.** With 200, an "a" heard from 900
   to 970 keeps its 70 ms if the next word starts at 970. So a transcript whose words all touch gains
   nothing. This is the open question in NOTES.md.
3. **Nor does it help just before a skipped word.** With "a very big dog", "a" heard from 1000 to 1070
   and "big" from 2000, "a" keeps its 70 ms, while "very", which nobody said, is lit for 930.
4. **A fourth column in the transcript is taken for speech.** `0 0.4 the 0.98`, with a recognizer's
   confidence, lights "the" for only 200 ms, unmarked. The only sign is passages of extra numbers.
5. **A list entry also serves words that differ in case or apostrophes.** `US = united states` applies
   to "us", and `we'll = we will` to "well". Also, "We're" heard as "were" isn't marked.
6. **Some spellings never match what's heard,** and so are estimated: a word with a footnote mark
   (`dog¹`), `Don‘t` with an opening quote, `Hawaiʻi` heard as `hawai'i`, and Hebrew or Arabic with
   vowel marks heard without them. `1,2,3` is one word, which `--numbers` takes for 123.
7. **Much extra speech is slow, even in a good reading.** 1,800,000 words with 4% misheard and 180,000
   extra in one stretch took 9.5 s and 145 MB. README.md gives 185 ms and 56 MB with no such stretch.

## 2027-01-07, a second review, of commit c34d02b
One more small bug was found, in reading the `--spoken` list. No wrong score, lost word or panic was.
The code hasn't changed since the review above, so its bug is still open.

### What was tried
- About 67,000 readings of real English prose, against a new model with a whole table. Most were short,
  and about 600 were long, up to 83,000 words. Every report agreed, with `retake` told from `extra` this
  time. About 200 ran under valgrind, which hides AVX-512. None had spoken forms.
- 646,000 words of real prose, with chapters swapped or sorted by name, corrections recorded at the end,
  an introduction to each chapter, a recognizer stuck in a loop, and a transcript of sentences or of one
  line. Those took under 2 s, and the slowest of all, case 4 below, took 9 s.
- Retakes of many shapes, closing remarks, a recognizer's tags, comments in the list, options given
  twice, the largest option values, odd file names, and a word of 20 MB.

### Bug: an entry that's commented out is still used (minor)
- **Input:** the book `In 1250 he left`, heard as `in twelve fifty he left` with a word on each line,
  `--numbers`, and a list of the one line `# 1250 = one thousand two hundred fifty`.
- **Right answer:** exit 1, naming line 1 of the list, since NOTES.md says that a comment is refused.
  `# titles` is.
- **What it did:** exit 0 with no warning, and used the entry. "1250" is estimated, a `skipped` passage
  is listed, and the score is 9, where an empty list gives 20. `//` does the same. A comment after an
  entry is taken for speech too: with `Mr. = mister # the title`, "Mr." heard as "mister" is estimated.

### For the owner to decide
1. **The first take can get the highlight, though the last was heard just as well.** README.md says
   that the last one gets it "unless an earlier one was heard better". But with "We saw the big dog run
   away" heard as "we saw the big dog the big dog um run away", the first take lights, and the last is
   listed as the retake. A dropped "run" does the same. That has the best score, which SPEC.md asks for,
   so it's README.md that promises too much. Someone who cuts out the listed retake loses the good take.
2. **With `--numbers`, a wrong number can pass as right.** "He had 20 sheep" heard as "he had 25 sheep"
   leaves "20" unmarked, with no passage, since "five" is just one extra word. Without the option, it's
   estimated.
3. **A narrator's closing words can light up unread text, unmarked.** With "Pip went to bed. Next day
   she ran to the end of the lane." heard as "pip went to bed that is the end of chapter one", the
   book's "the end of" lights. A skipped passage is listed, as it would be anyway.
4. **A recognizer's tags are taken for speech, and enough of them undo the alignment.** `[music]`
   matches the book's "music". With a `<sil>` line after every word, a match earns less than the gap
   after it costs, so under 1,000 of 646,000 words were matched, and it exited with 0. A confidence
   column on every line does the same, so case 4 of the first review is worse than it says.
5. **A passage that was only misheard can be called `skipped` or `extra`.** "Pip marched proudly" heard
   as "pit march loudly" is `misheard`, but as "pit march loud lee" it's `extra`. "Pip marched proudly
   homeward" heard as "pitmarsh loudly homework" is `skipped`, which blames the narrator.
6. **A skip can take the words before it to its far end.** With "Pip ran home, said Mum. Then the rain
   fell, said Mum. The sun came out.", read without its second sentence, the second "said Mum" lights,
   unmarked. The one that was read is listed as skipped. It's a tie, settled by the rule.
7. **`--spoken` given twice drops the first list,** with no warning.
8. **A sign on a list's left side is ignored.** `$5 = five dollars` serves every 5 in the book.
