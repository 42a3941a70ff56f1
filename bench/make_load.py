"""Writes NAME.book and NAME.heard, to time the program on.

With no options, they're a book of 600,000 words and a reading of it with 4% misheard.

    python3 bench/make_load.py tmp/load
    time tmp/readalong tmp/load.book tmp/load.heard > tmp/load.json
"""
import argparse
import itertools
import random

COMMON = """the and to a of he was it in she said you I that his her they had on at with for but not
as is all so be have him up were out what there one we don't it's I'm didn't couldn't""".split()
ONSETS = "b c d f g h l m n p r s t w br st th sh".split()
VOWELS = "a e i o u ea oo".split()
ENDINGS = ["", "", "n", "t", "s", "ed", "ing"]


def make_vocabulary(size, rng):
    """Returns words from the most common to the least, which tend to be longer."""
    words = dict.fromkeys(COMMON[:size])
    while len(words) < size:
        syllables = 1 + (len(words) > 150) + (rng.random() < 0.4) + (rng.random() < 0.1)
        stem = "".join(rng.choice(ONSETS) + rng.choice(VOWELS) for _ in range(syllables))
        words[stem + rng.choice(ENDINGS)] = None
    return list(words)


def reuse_phrases(book, chance, rng):
    """Copies short phrases from earlier in the book, since real prose has many stock ones."""
    at = 1000
    while at < len(book) - 6:
        size = 1
        if rng.random() < chance:
            size = rng.choice([2, 2, 3, 3, 3, 4, 4, 5, 6])
            source = rng.randrange(at - size)
            book[at : at + size] = book[source : source + size]
        at += size


def add_numbers(book, share, rng):
    """Puts in numbers of every length, which the transcript has as digits too."""
    for at in rng.sample(range(len(book)), int(share * len(book))):
        book[at] = str(rng.randrange(10 ** rng.randint(1, 6)))


def sentences(book, rng):
    at = 0
    while at < len(book):
        words = book[at : at + rng.randint(4, 20)]
        at += len(words)
        text = " ".join(word + "," * (rng.random() < 0.07) for word in words).rstrip(",")
        text = text[0].upper() + text[1:].replace("'", "’") + rng.choice("....!?")
        yield (f"“{text}”" if rng.random() < 0.3 else text) + ("\n\n" if rng.random() < 0.2 else " ")


def spoken(book, rng):
    """Yields what the narrator says, with skips, retakes and extra words."""
    at = 0
    while at < len(book):
        if rng.random() < 1 / 2000:
            at += rng.randint(5, 300)
            continue
        if rng.random() < 1 / 400:
            yield from book[max(at - rng.randint(2, 15), 0) : at]
        if rng.random() < 1 / 1000:
            yield from rng.choices(book, k=rng.randint(1, 5))
        yield book[at]
        at += 1


def transcript_lines(book, misheard, rng):
    now = 0
    for word in spoken(book, rng):
        luck, end = rng.random(), now + rng.randint(120, 520)
        if luck >= 0.01:
            heard = rng.choice(book) if luck < 0.01 + misheard else word
            yield f"{now / 1000:.3f} {end / 1000:.3f} {heard.lower()}\n"
        now = end + rng.choice([0, 10, 30, 60, 400])


def main():
    parser = argparse.ArgumentParser()
    parser.add_argument("name")
    parser.add_argument("--words", type=int, default=600_000)
    parser.add_argument("--vocabulary", type=int, default=20_000)
    parser.add_argument("--misheard", type=float, default=0.04)
    parser.add_argument("--stock-phrases", type=float, default=0)
    parser.add_argument("--numbers", type=float, default=0, help="the share that are numbers")
    parser.add_argument("--copies", type=int, default=1, help="repeat the whole text")
    options = parser.parse_args()

    rng = random.Random(1)
    vocabulary = make_vocabulary(options.vocabulary, rng)
    weights = list(itertools.accumulate(1 / (rank + 1.7) for rank in range(len(vocabulary))))
    book = rng.choices(vocabulary, cum_weights=weights, k=options.words // options.copies)
    reuse_phrases(book, options.stock_phrases, rng)
    add_numbers(book, options.numbers, rng)
    book *= options.copies
    with open(f"{options.name}.book", "w", encoding="utf-8") as file:
        file.writelines(sentences(book, rng))
    with open(f"{options.name}.heard", "w", encoding="utf-8") as file:
        file.writelines(transcript_lines(book, options.misheard, rng))


main()
