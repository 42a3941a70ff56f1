# readalong

Aligns a whole book with an imperfect, timed transcript of its narration. It prints when to highlight
each word, and which passages a person should check: skips, retakes, misheard words and extra speech.

    stet build -o tmp/readalong
    tmp/readalong demo/book.txt demo/transcript.txt
    tmp/readalong --threads 2 --min-passage 5 demo/book.txt demo/transcript.txt > tmp/report.json

It uses every core unless `--threads` says fewer. It exits with 1 for a bad line in the transcript,
with 2 for a wrong option or a file that can't be read as UTF-8, and with 3 if output was lost.

## Input
**The book** is plain text. A word is a run of letters and digits, such as `don't` or `1,000`. A hyphen
splits words, and each Chinese or Japanese character is a word. Two words match if they differ only in
case, apostrophes, commas or Unicode form. Numbers aren't spelled out, so `2` doesn't match `two`.

**The transcript** has a line of `START END WORD` for each word, in seconds, with spaces or tabs between:

    2.65 2.92 pip
    2.96 3.23 the

If a line has several words, they share its time equally. A line can't start before the one above it.
If the two overlap, the first is cut short.

## Output
The report is JSON. These are some lines of [the demo's](demo/report.json):

    {"score":127,
    "words":[
    {"text":"grass","offset":93,"start_ms":12030,"end_ms":12400,"estimated":false},
    {"text":"It","offset":100,"start_ms":12400,"end_ms":12453,"estimated":true},
    ],
    "passages":[
    {"kind":"retake","line":2,"first_word":12,"word_count":0,"start_ms":7480,"end_ms":9610,"book":"","heard":"found a bright bread"},
    ]}

`offset` counts bytes of the book from 0. A misheard word gets the times of the word that was heard in
its place, and skipped words share the time between their neighbors. Both are `estimated`.

A passage's `kind` is `skipped`, `retake`, `extra` or `misheard`. It covers `word_count` of `words`,
from the one at index `first_word`, which is on that `line` of the book. Its times reach from the match
before it to the match after it. Three matches in a row end a passage, and it's listed if it has at
least `--min-passage` unmatched words in the book or in the transcript, which is 3 by default.

## The best alignment
| | Score |
|-|-:|
| A book word paired with the same word | +4 |
| A book word paired with another word | −2 |
| A run of skipped book words, of any length | −5 |
| A run of extra heard words, of any length | −5 |

Ties are settled from the end of the book backward. At each step a pair comes before a skipped word, and
that before an extra word. So when the narrator repeats a phrase, the last take gets the highlight.

## How it works
Most of the table can't matter, and is left out. A quick draft follows the narrator through the book.
Two passes along it find the *pins*, which are pairs that no detour from the draft could do without and
still score as well. Every best alignment has them, so only the pieces of the table between pins are
filled, and the answer is the whole table's, ties included. A wrong draft only costs time.

Each piece is filled as a wavefront of tiles. A large piece gets all the threads, and small ones get a
thread each. A good reading leaves only small ones. With no pins, the whole table is one piece.

| In src/ | |
|-|-|
| chunks.stet, book.stet, transcript.stet, time_fields.stet | Read the input in chunks, on every core |
| words.stet, vocabulary.stet | Split text into words, and give matching words one id |
| wording.stet, packed.stet | Keep each word's spelling, offset and times in a few bytes, without the text |
| landmarks.stet, phrases.stet, pins.stet | Guess where the draft goes, and find its pins |
| aligner.stet | Cuts the table into pieces, and shares them among the threads |
| cell.stet | Holds differences between scores, which fit in a byte however long the book is |
| tile.stet, small_tile.stet | Fill a tile 64 cells at a time, with vectors |
| schedule.stet, wavefront.stet | Start each of up to 32 by 32 tiles when its upper and left neighbors finish, and keep only the edges |
| walk.stet | Walks back from a piece's end, refilling each tile on its path as a smaller grid |
| timing.stet, passages.stet, report.stet, decimals.stet, output.stet | Make the report in parts, on every core, and write them in order |

## Speed
Memory grows only with the number of words. So does time for a good reading, but without pins it grows
with the number of cells. These were measured by hand on four 2.1 GHz cores with AVX-512, with the
report written to a file. The inputs are synthetic, from bench/make_load.py.

| Book words | Reading | 4 threads | 1 thread | Peak memory |
|-:|-|-:|-:|-:|
| 100,000 | 4% misheard | 16 ms | 31 ms | 10 MB |
| 600,000 | 4% misheard, which is the script's default | 64 ms | 165 ms | 24 MB |
| 1,800,000 | 4% misheard | 185 ms | 490 ms | 56 MB |
| 600,000 | 20% misheard | 105 ms | 315 ms | 29 MB |
| 600,000 | 30% misheard, which leaves too few pins | 5 s | | 98 MB |
| 600,000 | one text printed twice, which does too | 6 s | | 97 MB |

About 20 of the 64 ms is what the system takes to accept the 56 MB report.

## How sure it is
**Proved,** of the alignment that was found:
- The parts that the report is made in cover each word that was found in the book once, and in order,
  and each of those words gets one timing.
- A word is marked as estimated unless the alignment pairs it with a heard word that has the same id,
  and then it isn't marked.
- A paired word has exactly the times that were stored for its partner.

It's also proved that the schedule hands out a tile only after its upper and left neighbors were
reported finished, and never says to wait while a tile is ready.

Splitting text into words, giving matching words one id, reading and storing the times, spelling the
words again and writing the JSON are only tested. They're compared with the plain versions in
src/plain_input.tests and src/plain_report.tests.

**Checked on every run:** the words' times never run backward, the pairs are in order, every tile of
each piece was filled, and each piece's score, added up afresh, equals the best score in its table.

**Only tested:**
- That the score is the best possible, and that ties follow the rule. Both are compared with a search of
  every alignment on short inputs, and with a whole table on longer ones, for many ways of cutting tiles.
- That every best alignment has every pin. The argument is at the top of src/pins.stet. Its tests ban
  each pin from a whole table, and see the score fall.
- That the vector code agrees with a plain loop, and that its bytes never overflow.
- That the output is the same at any thread count. test/whole_book.py runs real threads on books with
  pins and on books that are full of ties, and checks the word rules on one of 600,000 words.
- That no word is highlighted after the transcript's end.
- Which passages are listed, and their kinds.
