# readalong

Aligns a whole book with an imperfect, timed transcript of its narration. It prints when to highlight
each word, and which passages a person should check: skips, retakes, misheard words and extra speech.

    stet build -o tmp/readalong
    tmp/readalong demo/book.txt demo/transcript.txt
    tmp/readalong --threads 2 --min-passage 5 demo/book.txt demo/transcript.txt > tmp/report.json

It uses every core unless `--threads` says fewer. It exits with 1 for a bad line in the transcript,
with 2 for a wrong option or a file that can't be read as UTF-8, and with 3 if output was lost.

## Input
**The book** is plain text. A word is a run of letters and digits, such as `don't` or `1,000`. A hyphen
splits words, and each Chinese or Japanese character is a word. Two words match if they differ only in
case, apostrophes, commas or Unicode form. Numbers aren't spelled out, so `2` doesn't match `two`.

**The transcript** has a line of `START END WORD` for each word, in seconds, with spaces or tabs between:

    2.65 2.92 pip
    2.96 3.23 the

If a line has several words, they share its time equally. A line can't start before the one above it.
If the two overlap, the first is cut short.

## Output
The report is JSON. These are some lines of [the demo's](demo/report.json):

    {"score":127,
    "words":[
    {"text":"grass","offset":93,"start_ms":12030,"end_ms":12400,"estimated":false},
    {"text":"It","offset":100,"start_ms":12400,"end_ms":12453,"estimated":true},
    ],
    "passages":[
    {"kind":"retake","line":2,"first_word":12,"word_count":0,"start_ms":7480,"end_ms":9610,"book":"","heard":"found a bright bread"},
    ]}

`offset` counts bytes of the book from 0. A misheard word gets the times of the word that was heard in
its place, and skipped words share the time between their neighbors. Both are `estimated`.

A passage's `kind` is `skipped`, `retake`, `extra` or `misheard`. It covers `word_count` of `words`,
from the one at index `first_word`, which is on that `line` of the book. Its times reach from the match
before it to the match after it. Three matches in a row end a passage, and it's listed if it has at
least `--min-passage` unmatched words in the book or in the transcript, which is 3 by default.

## The best alignment
| | Score |
|-|-:|
| A book word paired with the same word | +4 |
| A book word paired with another word | −2 |
| A run of skipped book words, of any length | −5 |
| A run of extra heard words, of any length | −5 |

Ties are settled from the end of the book backward. At each step a pair comes before a skipped word, and
that before an extra word. So when the narrator repeats a phrase, the last take gets the highlight.

## How it works
| In src/ | |
|-|-|
| cell.stet | Holds differences between scores, which fit in a byte however long the book is |
| tile.stet | Fills a tile 64 cells at a time, with vectors |
| schedule.stet, wavefront.stet | Start each of up to 32 by 32 tiles on a thread when its upper and left neighbors finish, and keep only the edges |
| aligner.stet | Walks back from the end, refilling each tile on its path as a smaller grid |
| words.stet, transcript.stet | Read the input |
| timing.stet, passages.stet, report.stet | Turn the alignment into the report |

Time grows with the number of cells, and memory only with the number of words. These were measured by
hand on four 2.1 GHz cores with AVX-512. With only AVX2, the second takes 9 s.

| Book words | Cells | 4 threads | 1 thread | Peak memory |
|-:|-:|-:|-:|-:|
| 100,000 | 10 billion | 0.3 s | 0.7 s | 31 MB |
| 600,000 | 350 billion | 5 s | 17 s | 166 MB |
| 1,800,000 | 3.1 trillion | 45 s | | 450 MB |

## How sure it is
**Proved,** for every run that produces a report:
- The report has each word that was found in the book once, and in order.
- Its words' times never run backward, whatever overlaps the transcript has.
- A word is marked as estimated unless the alignment pairs it with a heard word that has the same id,
  and then it has exactly that word's times.
- The schedule hands out a tile only after its upper and left neighbors were reported finished, and
  never says to wait while a tile is ready.

Splitting text into words, giving matching words one id, reading the times and writing the JSON are only
tested.

**Checked on every run:** there's one id for each word, the pairs are in order, every tile was filled,
and the alignment's score, added up afresh, equals the table's best score.

**Only tested:**
- That the score is the best possible, and that ties follow the rule. Both are compared with a search of
  every alignment on short inputs, and with a whole table on longer ones, for many ways of cutting tiles.
- That the vector code agrees with a plain loop, and that its bytes never overflow.
- That the output is the same at any thread count. test/whole_book.py runs real threads on books that are
  full of ties, and checks the word rules on one of 600,000 words.
- Which passages are listed, and their kinds.
