# readalong

Aligns a whole book with an imperfect, timed transcript of its narration. It prints when to highlight
each word, and which passages a person should check: skips, retakes, misheard words and extra speech.

    stet build -o tmp/readalong
    tmp/readalong demo/book.txt demo/transcript.txt
    tmp/readalong --threads 2 --min-passage 5 demo/book.txt demo/transcript.txt > tmp/report.json
    tmp/readalong --numbers --spoken demo/forms/spoken.txt demo/forms/book.txt demo/forms/transcript.txt
    tmp/readalong --min-highlight 200 demo/book.txt demo/transcript.txt

It uses every core unless `--threads` says fewer. It exits with 1 for a bad line in the transcript or
the list, with 2 for a wrong option or a file that can't be read as UTF-8, and with 3 if output was
lost. If the reader of its output goes away, it ends quietly with 141.

## Input
**The book** is plain text. A word is a run of letters and digits, such as `don't` or `1,000`. A hyphen
splits words, and each Chinese or Japanese character is a word. Two words match if they differ only in
case, apostrophes, commas or Unicode form. Without `--numbers`, `2` doesn't match `two`.

One set of word rules serves all languages. So Turkish `İ` and `ı` don't match `i` and `I`, Thai isn't
split into words, and only ASCII digits join across a point or a comma. Such words come out as
estimated. The other way round, `1,5` matches `15`, and `2²` matches `22`.

**The transcript** has a line of `START END WORD` for each word, in seconds, with spaces or tabs between:

    2.65 2.92 pip
    2.96 3.23 the

If a line has several words, they share its time equally. A line can't start before the one above it.
If the two overlap, the first is cut short. A line with no word, such as `♪` or one of only tags, must
begin with two valid times, but they may be in any order and are then ignored.

**A recognizer's tags,** such as `<sil>` and `[door slams]`, aren't speech. In a line's text, read from
left to right, a tag runs from `<` to the next `>`, or from `[` to the next `]`. It counts as a space, so
it takes no share of the line's time and is in no passage. Only `<unk>` and `[unk]`, in upper or lower
case, are read as a heard word, `unk`. Books and lists have no tags.

Tags don't nest or span lines, and a bracket that isn't closed on its line is punctuation. Other marks,
as in `(music)` or `{noise}`, make no tag, so those are speech. And real speech in brackets is dropped.

**A column of confidences** is refused. That's any line of exactly four fields, parted by spaces or tabs,
whose fourth is digits, a point and digits, from 0 to 1, as in `0 0.4 the 0.98`. Remove the column first.

Other lines that end in a number are speech. So a confidence isn't noticed if it's written as `1`, `.98`
or `98.5`, or if its line has more fields. And speech that looks like one, such as `0 1 about 0.5`, is
refused too, so give each of those words a line of its own.

## Spoken forms
Two options, alone or together, give a word a *spoken form* of one or more words.

**`--spoken FILE`** reads a list, with an entry on each line. The usual word rules split both sides, and
an entry serves every word that matches its left side. Blank lines, CR LF and a byte-order mark are fine.

    Mr. = mister
    goodnight = good night

**`--numbers`** speaks each word that matches a whole number from 0 to 999999 in English, without "and",
so `105` is "one hundred five". From 1100 to 1999 it's a year, comma or not: "nineteen eighty four",
"nineteen oh five", "nineteen hundred". `007`, `3.5` and `21st` get no form. A number's own entry wins.

Forms replace their words in both the book and the transcript, and a heard word's time is shared equally
among its spoken words. It's these *spoken texts* that are aligned. The score, the ties, and which
passages are listed, with their kinds and times, are all theirs, so `--min-passage` counts spoken words.

The report still gives the words as they're written:
- A book word lasts from the start of its first spoken word to the end of its last.
- It's estimated unless all its spoken words are paired with matching words that were heard one straight
  after another. So `105`, read as "one hundred and five", lights for all four words and is estimated.
- It's also estimated if it's paired with a transcript word whose form isn't all paired with matching
  words. So `20`, `5` and "twenty" are estimated if they're heard as `25`, but "twenty-five" isn't.
  Nor is `20` heard as the two words "twenty five" or "twenty-five", where "five" is just extra speech.
- A passage's edge that falls inside a word's form moves outward to take in that word. So two passages
  may share a word.

A list is refused, with the number of a bad line, if:
- a line has `#` or `//` anywhere, since a list has no comments;
- a line hasn't exactly one `=`, exactly one word before it, and at least one after it;
- its left side matches an earlier line's;
- its right side has a word with a spoken form, as `R2 = r 2` does with `--numbers`;
- `--numbers` is on, and its left side is a word that numbers are spoken with, such as `one` or `oh`.

The rule for comments refuses `C# = c sharp` too. Other marks, such as `;` or `--`, are only punctuation,
so an entry that starts with one is still used. To turn an entry off, delete its line.

Forms have two limits. A word has one spoken form, so "St" can't be both "saint" and "street". And the
year rule is a guess, so `1,250` sheep are "twelve fifty" unless the list has an entry for that number.

## Output
The report is JSON. These are some lines of [the demo's](demo/report.json):

    {"score":127,
    "words":[
    {"text":"grass","offset":93,"start_ms":12030,"end_ms":12400,"estimated":false},
    {"text":"It","offset":100,"start_ms":12400,"end_ms":12453,"estimated":true},
    ],
    "passages":[
    {"kind":"retake","line":2,"first_word":12,"word_count":0,"start_ms":7480,"end_ms":9610,"book":"","heard":"found a bright bread"},
    ]}

`offset` counts bytes of the book from 0. A misheard word gets the times of the word that was heard in
its place, and skipped words share the time between their neighbors. Both are `estimated`.

A passage's `kind` is `skipped`, `retake`, `extra` or `misheard`. It covers `word_count` of `words`,
from the one at index `first_word`, which is on that `line` of the book. For speech after the book's end,
that index is one past the last word, and the line is the last word's. Its times reach from the match
before it to the match after it. Three matches in a row end a passage, and it's listed if it has at
least `--min-passage` unmatched words in the book or in the transcript, which is 3 by default.

## Holding short words
A narrator says "a" in about 70 ms, which is too quick for a child to find. With **`--min-highlight MS`**,
a word that would be lit for less than MS milliseconds is *held*: its `end_ms` moves later, up to MS
after its `start_ms`. So with 200, an "a" heard from 1000 to 1070 is lit from 1000 to 1200. MS is a
whole number from 0 to 10000, and the default of 0 holds nothing.

- A hold stops where the book's next word starts, since only one word is lit at a time. So a word with
  no pause after it gains nothing. Nor does one just before a skipped word, which has that pause.
- No word is held past the end of the transcript's last word.
- Estimated words are held too, and so is a word that lasts no time.
- A word with a spoken form is measured and held as a whole.

Nothing else changes. The starts, the score, which words are estimated, and the passages with their
times are the same as without the option.

## The best alignment
| | Score |
|-|-:|
| A book word paired with the same word | +4 |
| A book word paired with another word | −2 |
| A run of skipped book words, of any length | −5 |
| A run of extra heard words, of any length | −5 |

The score comes first. Among the alignments with the best score, ties are settled in two steps:
1. If any of them pairs the transcript's last word, as a match or as a misheard word, it's paired with
   the earliest book word that any of them pairs it with. So a clean recording of one chapter ends in
   that chapter, even if the book ends with the same words.
2. The rest is settled from the end backward. At each step a pair comes before a skipped word, and that
   before an extra word. So when the narrator repeats a phrase, the last take gets the highlight, unless
   an earlier one was heard better.

The words alone can't show which copy of a refrain was read, so the first step is a guess. A recording
of just the refrain goes to the earliest copy that scores best, whichever one the narrator meant.

That step only settles ties. If a word is dropped near a chapter's end, and the book ends with the words
that follow it, one long skip scores better than two. Those words then light up on the book's last page,
and aren't marked as estimated. A chapter's first words can go to the first page in the same way.

## How it works
Most of the table can't matter, and is left out. A quick draft follows the narrator through the book.
Two passes along it find the *pins*, which are pairs that no detour from the draft could do without and
still score as well. Every best alignment has them, so only the pieces of the table between pins are
filled, and the answer is the whole table's, ties included. A wrong draft only costs time.

Each piece is filled as a wavefront of tiles. A large piece gets all the threads, and small ones get a
thread each. A good reading leaves only small ones. With no pins, the whole table is one piece.

| In src/ | |
|-|-|
| chunks.stet, book.stet, transcript.stet, time_fields.stet, timeline.stet | Read the input in chunks, on every core |
| tags.stet | Finds a recognizer's tags in a line |
| words.stet, vocabulary.stet | Split text into words, and give matching words one id |
| wording.stet, packed.stet | Keep each word's spelling, offset and times in a few bytes, without the text |
| forms.stet, numbers.stet, spoken.stet | Read the list, say numbers, and make the spoken texts |
| landmarks.stet, phrases.stet, pins.stet | Guess where the draft goes, and find its pins |
| aligner.stet | Cuts the table into pieces, and shares them among the threads |
| cell.stet | Holds differences between scores, which fit in a byte however long the book is |
| tile.stet, small_tile.stet | Fill a tile 64 cells at a time, with vectors |
| schedule.stet, wavefront.stet | Start each of up to 32 by 32 tiles when its upper and left neighbors finish, and keep only the edges |
| ending.stet | Chooses the place of the transcript's last word, where the last piece's walk starts |
| walk.stet | Walks back from a piece's end, refilling each tile on its path as a smaller grid |
| matches.stet | Finds the transcript's words whose whole spoken form matches the book |
| timing.stet, passages.stet, report.stet, decimals.stet, output.stet | Make the report in parts, on every core, and write them in order |
| paths.stet, scores.stet, detours.stet, *_proof.stet | Say what a best alignment is, and hold the proofs. None of this is built |

## Speed
Memory grows only with the number of words and lines, though input from a pipe is first read whole.
So does time for a good reading. Very poor or reordered readings are slow: they leave too few pins, so
time grows with the number of cells. These were measured by hand on four 2.1 GHz cores with AVX-512,
with the report written to a file. The inputs are synthetic, from bench/make_load.py.

| Book words | Reading | 4 threads | 1 thread | Peak memory |
|-:|-|-:|-:|-:|
| 100,000 | 4% misheard | 16 ms | 31 ms | 10 MB |
| 600,000 | 4% misheard, which is the script's default | 64 ms | 165 ms | 24 MB |
| 1,800,000 | 4% misheard | 185 ms | 490 ms | 56 MB |
| 600,000 | 20% misheard | 105 ms | 315 ms | 29 MB |
| 600,000 | 30% misheard, which leaves too few pins | 5 s | | 103 MB |
| 600,000 | one text printed twice, which does too | 6 s | | 103 MB |
| 600,000 | its halves read in the wrong order, which does too | 7 s | | 104 MB |
| 600,000 | 4% misheard, 5% numbers, with `--numbers` | 150 ms | 290 ms | 36 MB |
| 600,000 | the same, with half of the words numbers | 410 ms | 1 s | 54 MB |
| 600,000 | the same, with nothing but numbers, which leaves too few pins | 90 s | | 420 MB |

About 20 of the 64 ms is what the system takes to accept the 56 MB report. With spoken forms, it's the
spoken words that count. The last book is about 2.5 million of them, and only 31 different ones.
`--min-highlight` makes no measurable difference to time or memory.

## How sure it is
The proofs cover the runs that finish, and not whether a run could stop with a panic. They start from
the words and times as they were read. Reading the files and the options is only tested, and so is
deciding which words match.

**Proved:**
- **No other alignment of the spoken texts has a better score,** and the report gives the score of the
  alignment that it uses. Leaving out parts of the table, and cutting the rest into tiles, can't change
  that. This rests on three things that are checked on every run, which are listed below.
- **When the score allows a choice, the last spoken word goes to the earliest place in the book.**
  If any best alignment pairs that word, the report's does too, and with no later book word.
- **Every word that was read from the book has one line in the report,** in order and as written, with
  its offset and its times.
- **Times never run backward.** No word ends before it starts, starts before the one before it has
  ended, or ends after the transcript's last word does, even if it's held.
- **A short word is lit for just `--min-highlight`,** unless the book's next word starts or the
  transcript's last word ends sooner, and then it's lit until that. A long enough word is left alone.
- **Holding never changes when a word lights up, and never shortens it.** For the same alignment, it
  doesn't change the passages or which words are estimated either.
- **A word is marked as estimated unless all its spoken words are paired with matching ones that were
  heard one straight after another.** If they are, it lasts from the first one's start to the last
  one's end, before any hold.
- **A word is also marked if only part of a transcript word that it's paired with matches the book.**
  No word is marked for any reason but these two.
- **Spoken forms replace their words, in order,** and a word's own entry wins over the rule for numbers.
  Numbers are put into words by the rule above. A heard word's time is shared equally among its spoken
  words.
- **Each passage that's large enough is found once, and in order.**
- The transcript is read in chunks, and joining one to the rest loses no word and forgets no bad line.
- A tile is handed out only after its upper and left neighbors have finished, and a thread that asks for
  one is never told to wait while one is ready.
- No index or sum in span.stet, timeline.stet, timing.stet or transcript.stet can go out of range, apart
  from counters.

**Checked on every run,** which stops with a panic if one fails:
- Each piece's alignment, scored afresh, has the best score in that piece's table.
- Its pairs are in order.
- Every tile of the piece was filled, from its own words and edges.

**Only tested.** Reading and printing are compared with the plain versions in src/plain_input.tests,
src/plain_spoken.tests and src/plain_report.tests.
- That each word of the book and of the transcript is found, just once and in order, and that words
  match just when the rules under Input say so.
- Finding tags, and that a line with valid times and no word never changes the report.
- Reading a line's times, refusing a bad line, such as one with a confidence, and that each heard word
  gets its own line's times.
- Reading the list, refusing a bad one, such as one with a comment, and which words an entry serves.
- Which number a word is, if any, and the English names that numbers are built from, such as "six".
- That the report reaches the output whole and in order, and that no word needs escaping in JSON.
- That the other ties follow the rule. They're compared with a search of every alignment on short inputs,
  and with a whole table on longer ones, for many ways of cutting tiles.
- That the output is the same at any thread count. test/whole_book.py runs real threads on books with
  pins and on books that are full of ties, and checks the word rules on 600,000 words, with and without
  spoken forms.
- That ties are settled the same way with `--min-highlight` as without it. The aligner isn't told of it.
- A passage's kind, line, times and words, and printing the passages.
- That memory stays small. test/whole_book.py allows 48 MB for a reading of 600,000 words, and 80 MB for
  one with spoken forms or for 200,000 words with no pins. Each is about twice what was measured.
