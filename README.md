# readalong

readalong works out when to highlight each word of a book while a narrator reads it aloud. You give it
the book and a timed transcript of the recording, which may have mistakes. It prints a start and an end
for every word of the book. It also lists the passages that a person should check, where the narrator
skipped text, read it again, added words or was misheard.

It's proved that every word that was read from the book is reported once and in order, that times never
run backward, and that a word with no match is marked. So is that the alignment has the best possible
score, with the help of three checks on every run. Reading the files, getting the same output at any
thread count, and using little memory are only tested. [How sure it is](#how-sure-it-is) has the details,
and [Limits](#limits) says where the best alignment isn't what happened.

## Aligning a book
Build the program, and run it on the demo's book and transcript:

    stet build -o tmp/readalong
    tmp/readalong demo/book.txt demo/transcript.txt

[The book](demo/book.txt) is plain UTF-8 text. These are its second and third lines:

    One morning she found a bright red button in the grass.
    It was round, and smooth, and nearly as big as her head.

[The transcript](demo/transcript.txt) has a line of `START END WORD` for each word that was heard, with
the times in seconds. Here the narrator goes straight from "grass" to the book's fourth line:

    11.72 11.99 the
    12.03 12.40 grass
    13.04 13.36 what

The program prints a report in JSON. These are some lines of [the demo's](demo/report.json):

    {"score":127,
    "words":[
    {"text":"grass","offset":93,"start_ms":12030,"end_ms":12400,"estimated":false},
    {"text":"It","offset":100,"start_ms":12400,"end_ms":12453,"estimated":true},
    ],
    "passages":[
    {"kind":"skipped","line":3,"first_word":20,"word_count":12,"start_ms":12400,"end_ms":13040,"book":"It was round and smooth and nearly as big as her head","heard":""},
    ]}

Light each word from its `start_ms` to its `end_ms`. Its `offset` is its place in the book, in bytes from
0. A word is `estimated` if it was misheard or skipped. A misheard word gets the times of the word that
was heard in its place, and skipped words share the time between their neighbors.

A passage's `kind` is `skipped`, `retake`, `extra` or `misheard`. It covers `word_count` of `words`,
from the one at index `first_word`, which is on that `line` of the book. For speech after the book's end,
that index is one past the last word, and the line is the last word's. Its times reach from the match
before it to the match after it. Three matches in a row end a passage, and it's listed if it has at
least `--min-passage` unmatched words in the book or in the transcript.

## Options and exit codes
| Option | What it does |
|-|-|
| `--threads N` | It uses at most N threads. By default it uses every core. |
| `--min-passage N` | It lists the passages that have at least N unmatched words. The default is 3. |
| `--numbers` | It matches a number with [the words that it's spoken as](#spoken-forms). |
| `--spoken FILE` | It does the same for the words in your list, such as "Mr." and "mister". |
| `--min-highlight MS` | It [keeps a short word lit](#holding-short-words) for MS milliseconds, if there's a pause after it. |

    tmp/readalong --threads 2 --min-passage 5 demo/book.txt demo/transcript.txt > tmp/report.json
    tmp/readalong --numbers --spoken demo/forms/spoken.txt demo/forms/book.txt demo/forms/transcript.txt
    tmp/readalong --min-highlight 200 demo/book.txt demo/transcript.txt

The program exits with 1 for a bad line in the transcript or the list, with 2 for a wrong option or a
file that can't be read as UTF-8, and with 3 if output was lost. If the reader of its output goes away,
it ends quietly with 141.

## Input
**A word** is a run of letters and digits, such as `don't` or `1,000`. A hyphen splits words, and each
Chinese or Japanese character is a word. Two words match if they differ only in case, apostrophes,
commas or Unicode form. Without `--numbers`, `2` doesn't match `two`.

One set of word rules serves all languages. So Turkish `İ` and `ı` don't match `i` and `I`, Thai isn't
split into words, and only ASCII digits join across a point or a comma. Such words come out as
estimated. The other way round, `1,5` matches `15`, and `2²` matches `22`.

**A transcript's line** has spaces or tabs between its fields. If it has several words, they share its
time equally. A line can't start before the one above it, so chapters whose clocks each start at zero are
refused. If the two lines overlap, the first is cut short. A line with no word, such as `♪` or one of only
tags, must begin with two valid times, but they may be in any order and are then ignored.

**A recognizer's tags,** such as `<sil>` and `[door slams]`, aren't speech. In a line's text, read from
left to right, a tag runs from `<` to the next `>`, or from `[` to the next `]`. It counts as a space, so
it takes no share of the line's time and is in no passage. Only `<unk>` and `[unk]`, in upper or lower
case, are read as a heard word, `unk`. Books and lists have no tags.

Tags don't nest or span lines, and a bracket that isn't closed on its line is punctuation. Other marks,
as in `(music)` or `{noise}`, make no tag, so those are speech. And real speech in brackets is dropped.

**A column of confidences** is refused. That's any line of exactly four fields, parted by spaces or tabs,
whose fourth is digits, a point and digits, from 0 to 1, as in `0 0.4 the 0.98`. Remove the column first.

Other lines that end in a number are speech. So a confidence isn't noticed if it's written as `1`, `.98`
or `98.5`, or if its line has more fields. And speech that looks like one, such as `0 1 about 0.5`, is
refused too, so give each of those words a line of its own.

## Spoken forms
Two options, alone or together, give a word a *spoken form* of one or more words.

**`--spoken FILE`** reads a list, with an entry on each line. The usual word rules split both sides, and
an entry serves every word that matches its left side. Blank lines, CR LF and a byte-order mark are fine.

    Mr. = mister
    goodnight = good night

**`--numbers`** speaks each word that matches a whole number from 0 to 999999 in English, without "and",
so `105` is "one hundred five". From 1100 to 1999 it's a year, comma or not: "nineteen eighty four",
"nineteen oh five", "nineteen hundred". `007`, `3.5` and `21st` get no form. A number's own entry wins.

Forms replace their words in both the book and the transcript, and a heard word's time is shared equally
among its spoken words. It's these *spoken texts* that are aligned. The score, the ties, and which
passages are listed, with their kinds and times, are all theirs, so `--min-passage` counts spoken words.

The report still gives the words as they're written:
- A book word lasts from the start of its first spoken word to the end of its last.
- It's estimated unless all its spoken words are paired with matching words that were heard one straight
  after another. So `105`, read as "one hundred and five", lights for all four words and is estimated.
- It's also estimated if it's paired with a transcript word whose form isn't all paired with matching
  words. So `20`, `5` and "twenty" are estimated if they're heard as `25`, but "twenty-five" isn't.
  Nor is `20` heard as the two words "twenty five" or "twenty-five", where "five" is just extra speech.
- A passage's edge that falls inside a word's form moves outward to take in that word. So two passages
  may share a word.

A list is refused, with the number of a bad line, if:
- a line has `#` or `//` anywhere, since a list has no comments;
- a line hasn't exactly one `=`, exactly one word before it, and at least one after it;
- its left side matches an earlier line's;
- its right side has a word with a spoken form, as `R2 = r 2` does with `--numbers`;
- `--numbers` is on, and its left side is a word that numbers are spoken with, such as `one` or `oh`.

The rule for comments refuses `C# = c sharp` too. Other marks, such as `;` or `--`, are only punctuation,
so an entry that starts with one is still used. To turn an entry off, delete its line.

Forms have these limits:
- A word has one spoken form, so "St" can't be both "saint" and "street".
- An entry ignores case, apostrophes and signs, as matching does. So one for "US" serves "us" too, and one
  for "$5" serves every "5".
- If `--spoken` is given more than once, only the last list counts, and there's no warning.
- The year rule is a guess, so `1,250` sheep are "twelve fifty" unless the list has an entry for that
  number.

## Holding short words
A narrator says "a" in about 70 ms, which is too quick for a child to find. With **`--min-highlight MS`**,
a word that would be lit for less than MS milliseconds is *held*: its `end_ms` moves later, up to MS
after its `start_ms`. So with 200, an "a" heard from 1000 to 1070 is lit from 1000 to 1200. MS is a
whole number from 0 to 10000, and the default of 0 holds nothing.

- A hold stops where the book's next word starts, since only one word is lit at a time. So a word with
  no pause after it gains nothing. Nor does one just before a skipped word, which has that pause.
- No word is held past the end of the transcript's last word.
- Nothing else stops a hold, so it may run on through extra speech or a retake.
- Estimated words are held too, and so is a word that lasts no time.
- A word with a spoken form is measured and held as a whole.

Nothing else changes. The starts, the score, which words are estimated, and the passages with their
times are the same as without the option.

## The best alignment
An alignment pairs words of the book with words of the transcript, in order. Its score adds up like this:

| | Score |
|-|-:|
| A book word paired with the same word | +4 |
| A book word paired with another word | −2 |
| A run of skipped book words, of any length | −5 |
| A run of extra heard words, of any length | −5 |

The score comes first. Among the alignments with the best score, ties are settled in two steps:
1. If any of them pairs the transcript's last word, as a match or as a misheard word, it's paired with
   the earliest book word that any of them pairs it with. So a clean recording of one chapter ends in
   that chapter, even if the book ends with the same words.
2. The rest is settled from the end backward. At each step a pair comes before a skipped word, and that
   before an extra word. So when the narrator repeats a phrase and the takes score the same, the last
   one gets the highlight.

## Limits
The program only has the words to go by, so the alignment that scores best isn't always what happened.

- **The first take of a retake can get the highlight,** even if the last was heard just as well. An extra
  or a dropped word straight after the last take is enough, as when "the big dog run" is heard as "the
  big dog the big dog um run". The highlight then waits through the later takes, and it's those that
  are listed as the retake, so listen before you cut them.
- **A skip between two copies of a phrase lights the later copy.** If two sentences end with "said Mum"
  and the second is skipped, it's the second "said Mum" that lights. The first is listed as skipped.
- **A recording of just a refrain goes to the earliest copy** that scores best, whichever one the narrator
  meant.
- **A chapter's last words can light on the book's last page.** That happens if a word is dropped near the
  chapter's end, and the book ends with the words that follow it, since one long skip scores better than
  two. They aren't marked as estimated. A chapter's first words can go to the first page in the same way.
- **A narrator's closing remarks can light unread text.** "That is the end of chapter one" can light a
  later "the end of" in the book, and those words aren't marked.
- **A passage's kind is a guess.** "Pip marched proudly" is `misheard` if it's heard as "pit march loudly",
  but `extra` as "pit march loud lee". Misheard words can be called `skipped` too.
- **Some spellings never match what's heard,** and so are estimated. Examples are a word with a footnote
  mark (`dog¹`), `Don‘t` with an opening quote, `Hawaiʻi` heard as `hawai'i`, and Hebrew or Arabic with
  vowel marks that's heard without them.

## Speed
Memory grows only with the number of words and lines, though input from a pipe is first read whole.
So does time for most good readings. Very poor or reordered readings are slow: they leave too few
[pins](#how-it-works), so time grows with the number of cells in the scoring table. A good reading is slow
too if it has a very long stretch of extra speech. With 180,000 extra words in one place, the book of
1,800,000 words below took 14 s and 171 MB.

These were measured by hand on four 2.1 GHz cores with AVX-512, with the report written to a file. The
inputs are synthetic, from bench/make_load.py.

| Book words | Reading | 4 threads | 1 thread | Peak memory |
|-:|-|-:|-:|-:|
| 100,000 | 4% misheard | 16 ms | 31 ms | 10 MB |
| 600,000 | 4% misheard, which is the script's default | 64 ms | 165 ms | 24 MB |
| 1,800,000 | 4% misheard | 185 ms | 490 ms | 56 MB |
| 600,000 | 20% misheard | 105 ms | 315 ms | 29 MB |
| 600,000 | 30% misheard, which leaves too few pins | 5 s | | 103 MB |
| 600,000 | one text printed twice, which does too | 6 s | | 103 MB |
| 600,000 | its halves read in the wrong order, which does too | 7 s | | 104 MB |
| 600,000 | 4% misheard, 5% numbers, with `--numbers` | 150 ms | 290 ms | 36 MB |
| 600,000 | the same, with half of the words numbers | 410 ms | 1 s | 54 MB |
| 600,000 | the same, with nothing but numbers, which leaves too few pins | 90 s | | 420 MB |

About 20 of the 64 ms is what the system takes to accept the 56 MB report. With spoken forms, it's the
spoken words that count. The last book is about 2.5 million of them, and only 31 different ones.
`--min-highlight` makes no measurable difference to time or memory.

## How sure it is
The proofs cover the runs that finish, and not whether a run could stop with a panic. They start from
the words and times as they were read. Reading the files and the options is only tested, and so is
deciding which words match.

**Proved:**
- **No other alignment of the spoken texts has a better score,** and the report gives the score of the
  alignment that it uses. Leaving out parts of the table, and cutting the rest into tiles, can't change
  that. This rests on three things that are checked on every run, which are listed below.
- **When the score allows a choice, the last spoken word goes to the earliest place in the book.**
  If any best alignment pairs that word, the report's does too, and with no later book word.
- **Every word that was read from the book has one line in the report,** in order and as written, with
  its offset and its times.
- **Times never run backward.** No word ends before it starts, starts before the one before it has
  ended, or ends after the transcript's last word does, even if it's held.
- **A short word is lit for just `--min-highlight`,** unless the book's next word starts or the
  transcript's last word ends sooner, and then it's lit until that. A long enough word is left alone.
- **Holding never changes when a word lights up, and never shortens it.** For the same alignment, it
  doesn't change the passages or which words are estimated either.
- **A word is marked as estimated unless all its spoken words are paired with matching ones that were
  heard one straight after another.** If they are, it lasts from the first one's start to the last
  one's end, before any hold.
- **A word is also marked if only part of a transcript word that it's paired with matches the book.**
  No word is marked for any reason but these two.
- **Spoken forms replace their words, in order,** and a word's own entry wins over the rule for numbers.
  Numbers are put into words by the rule above. A heard word's time is shared equally among its spoken
  words.
- **Each passage that's large enough is found once, and in order.**
- The transcript is read in chunks, and joining one to the rest loses no word and forgets no bad line.
- A tile is handed out only after its upper and left neighbors have finished, and a thread that asks for
  one is never told to wait while one is ready.
- No index or sum can go out of range, apart from counters, in a module that begins with `must only panic
  explicitly`. Those are estimates, highlights, line_rules, span, tags, timeline, timing and transcript.

**Checked on every run,** which stops with a panic if one fails:
- Each piece's alignment, scored afresh, has the best score in that piece's table.
- Its pairs are in order.
- Every tile of the piece was filled, from its own words and edges.

**Only tested.** Reading and printing are compared with the plain versions in src/plain_input.tests,
src/plain_spoken.tests and src/plain_report.tests. Tests check these things, and no proof covers them:
- Each word of the book and of the transcript is found, just once and in order, and words match just
  when the rules under Input say so.
- Tags are found, and a line with valid times and no word never changes the report.
- A line's times are read rightly, each heard word gets its own line's times, and a bad line, such as
  one with a confidence, is refused.
- The list is read rightly, each entry serves the words that it should, and a bad list, such as one with
  a comment, is refused.
- A word is taken for the right number, if any, and numbers are built from the right English names, such
  as "six".
- The report reaches the output whole and in order, and no word needs escaping in JSON.
- The other ties follow the rule. They're compared with a search of every alignment on short inputs, and
  with a whole table on longer ones, for many ways of cutting tiles.
- The output is the same at any thread count. test/whole_book.py runs real threads on books with pins and
  on books that are full of ties, and checks the word rules on 600,000 words, with and without spoken
  forms.
- Ties are settled the same way with `--min-highlight` as without it. The aligner isn't told of it.
- Each passage is printed with the right kind, line, times and words.
- Memory stays small. test/whole_book.py allows 48 MB for a reading of 600,000 words, and 80 MB for
  one with spoken forms or for 200,000 words with no pins. Each is about twice what was measured.

## How it works
The scoring table has a cell for each word of the book with each word of the transcript. Most of it can't
matter, and is left out. A quick draft follows the narrator through the book. Two passes along it find
the *pins*, which are pairs that no detour from the draft could do without and still score as well. Every
best alignment has them, so only the pieces of the table between pins are filled, and the answer is the
whole table's, ties included. A wrong draft only costs time.

Each piece is filled as a wavefront of tiles. A large piece gets all the threads, and small ones get a
thread each. Most good readings leave only small ones. With no pins, the whole table is one piece.

| In src/ | |
|-|-|
| main.stet | Reads the options, and takes the steps in order |
| chunks.stet, book.stet, transcript.stet, timeline.stet | Read the input in chunks, on every core |
| line_rules.stet, time_fields.stet, tags.stet | Read or refuse one line of the transcript |
| words.stet, vocabulary.stet | Split text into words, and give matching words one id |
| wording.stet, packed.stet | Keep each word's spelling, offset and times in a few bytes, without the text |
| forms.stet, numbers.stet, spoken.stet | Read the list, say numbers, and make the spoken texts |
| landmarks.stet, phrases.stet, pins.stet | Guess where the draft goes, and find its pins |
| aligner.stet | Cuts the table into pieces, and shares them among the threads |
| cell.stet | Holds differences between scores, which fit in a byte however long the book is |
| tile.stet, small_tile.stet | Fill a tile 64 cells at a time, with vectors |
| schedule.stet, wavefront.stet | Start each of up to 32 by 32 tiles when its upper and left neighbors finish, and keep only the edges |
| ending.stet | Chooses the place of the transcript's last word, where the last piece's walk starts |
| walk.stet | Walks back from a piece's end, refilling each tile on its path as a smaller grid |
| aligned_book.stet | Aligns the spoken texts, and keeps all that the report is made from |
| timing.stet, highlights.stet | Time the spoken words, join them into written ones, and hold the short ones |
| estimates.stet | Decides which words are estimated |
| passages.stet, timed_passage.stet | Find the passages to check, and give them their times and written words |
| report.stet, decimals.stet, output.stet | Make the report's JSON in parts, on every core, and write them in order |
| paths.stet, scores.stet, detours.stet, *_proof.stet | Say what a best alignment is, and hold the proofs. None of this is built |

A module's tests are beside it. Those in src/main.tests and src/command/ run the whole command on a
simulated machine, and the scripts in test/ run the built program. To check everything, run:

    stet prove --thorough
    stet test --thorough --scripts
