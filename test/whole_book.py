#!/usr/bin/env python3
"""Runs the built program on long books, with real threads and real vector instructions.

It takes about 40 seconds on an optimized build, and runs out of time on any other.
"""
import collections
import itertools
import json
import os
import random
import subprocess
import sys
import time


def make_book(size, vocabulary, rng):
    """Returns words whose frequencies follow Zipf's law, as a language's do."""
    weights = list(itertools.accumulate(1 / rank for rank in range(1, vocabulary + 1)))
    return [f"w{rank}" for rank in rng.choices(range(vocabulary), cum_weights=weights, k=size)]


def narrate(book, rng):
    """Returns what was heard, and the position in that of each book word's last take."""
    heard, takes, at = [], {}, 0
    while at < len(book):
        luck = rng.random()
        if luck < 0.0002:
            at += rng.randrange(10, 600)
        elif luck < 0.002:
            at = max(at - rng.randrange(1, 20), 0)
        elif luck < 0.01:
            at += 1
        elif luck < 0.02:
            heard.append("um")
        else:
            takes[at] = len(heard)
            heard.append(rng.choice(book) if luck < 0.07 else book[at])
            at += 1
    return heard, takes


def write_inputs(book, heard):
    with open("book", "w") as file:
        file.writelines(" ".join(book[i : i + 12]) + ".\n" for i in range(0, len(book), 12))
    with open("heard", "w") as file:
        file.writelines(f"{j * 0.4:.1f} {j * 0.4 + 0.3:.1f} {w}\n" for j, w in enumerate(heard))


def run(*options):
    command = [os.environ["PROGRAM"], *options, "book", "heard"]
    env = dict(os.environ, STET_CORES="8")  # This gives 8 threads even on a small machine.
    return subprocess.run(command, env=env, check=True, stdout=subprocess.PIPE, timeout=180).stdout


# A child's peak counts the memory of what started it, so a small new process has to start it.
MEASURE = """
import resource, subprocess, sys
subprocess.run(sys.argv[1:], check=True, stdout=subprocess.DEVNULL, timeout=180)
print(resource.getrusage(resource.RUSAGE_CHILDREN).ru_maxrss)
"""


def check_memory(max_megabytes, *options):
    """Each limit is about twice what was measured. Threads take memory, so their count is fixed."""
    command = [sys.executable, "-S", "-c", MEASURE, os.environ["PROGRAM"], *options, "book", "heard"]
    env = dict(os.environ, STET_CORES="4")
    peak = int(subprocess.run(command, env=env, check=True, stdout=subprocess.PIPE).stdout)
    megabytes = peak / (1 << 20 if sys.platform == "darwin" else 1 << 10)
    print(f"the peak was {megabytes:.0f} MB, of {max_megabytes} allowed")
    assert megabytes <= max_megabytes


def check_rules(words, book, heard):
    assert [word["text"] for word in words] == book
    now = 0
    for word in words:
        assert now <= word["start_ms"] <= word["end_ms"], word
        now = word["end_ms"]
        if not word["estimated"]:
            j = word["start_ms"] // 400
            assert (word["text"], word["start_ms"], now) == (heard[j], 400 * j, 400 * j + 300), word


def check_passages(report, book, heard):
    """Each has its own words and line, and no three estimated words in a row are left out."""
    to_check, at = [word["estimated"] for word in report["words"]], 0
    for passage in report["passages"]:
        first, count = passage["first_word"], passage["word_count"]
        assert at <= first, passage
        assert passage["line"] == min(first, len(book) - 1) // 12 + 1, passage
        assert passage["book"].split() == book[first : first + count], passage
        start, end = ((passage[time] + 100) // 400 for time in ["start_ms", "end_ms"])
        assert passage["heard"].split() == heard[start:end], passage
        to_check[first : first + count] = [False] * count
        at = first + count + 3
    assert not any(all(to_check[i : i + 3]) for i in range(len(book) - 2))


def check_holding(report, heard, least, *options):
    """Only the ends differ from those of the report that was made with no word held."""
    options = ["--min-highlight", str(least), *options]
    output = run(*options)
    assert run("--threads", "1", *options) == output
    held = json.loads(output)
    assert (held["score"], held["passages"]) == (report["score"], report["passages"])
    assert len(held["words"]) == len(report["words"])
    stops = [word["start_ms"] for word in report["words"][1:]] + [400 * len(heard) - 100]
    for word, unheld, stop in zip(held["words"], report["words"], stops):
        end = max(unheld["end_ms"], min(unheld["start_ms"] + least, stop))
        assert word == dict(unheld, end_ms=end), word


def best_score(book, heard):
    """Gotoh's algorithm as it's usually written, on whole scores."""
    best = [0] + [-5] * len(heard)
    skipping = [score - 5 for score in best]
    for word in book:
        diagonal, best[0], extra = best[0], -5, -10
        for j, other in enumerate(heard, 1):
            score = max(diagonal + (4 if word == other else -2), skipping[j], extra)
            diagonal, best[j] = best[j], score
            skipping[j], extra = max(skipping[j], score - 5), max(extra, score - 5)
    return best[-1]


def check_thread_counts(book, heard):
    write_inputs(book, heard)
    output = run("--threads", "1")
    for threads in ["2", "3", "8", "1000"]:
        assert run("--threads", threads) == output, f"{threads} threads give another output"
    report = json.loads(output)
    check_rules(report["words"], book, heard)
    check_passages(report, book, heard)
    return report


def test_best_score(rng):
    # This is just large enough to get threads, and the texts are unrelated, so ties are everywhere.
    book, heard = make_book(2300, 5, rng), make_book(1900, 5, rng)
    assert check_thread_counts(book, heard)["score"] == best_score(book, heard)


def test_best_score_of_a_reading(rng):
    # This one has pins, so most of its table is left out.
    book = make_book(2500, 40, rng)
    heard, _ = narrate(book, rng)
    assert len(book) * len(heard) >= 1 << 22
    assert check_thread_counts(book, heard)["score"] == best_score(book, heard)


def test_a_chapter_that_is_printed_twice(rng):
    # Nothing in the chapter is a pin, so one piece gets all the threads and the rest are shared.
    opening, chapter, ending = (make_book(size, 2000, rng) for size in [30_000, 5000, 30_000])
    book = opening + chapter + chapter + ending
    check_thread_counts(book, narrate(opening + chapter + ending, rng)[0])


def test_one_chapter_of_a_long_book(rng):
    # Each chapter ends with the refrain, and so does the book.
    refrain = ["run", "run", "as", "fast", "as", "you", "can"]
    chapters = [make_book(3000, 20_000, rng) + refrain for _ in range(40)]
    book = [word for chapter in chapters for word in chapter]
    first, size = 2 * len(chapters[0]), len(chapters[0])
    for text in [book, book + book]:  # The second has no pins.
        words = check_thread_counts(text, chapters[2])["words"]
        matched = [i for i, word in enumerate(words) if not word["estimated"]]
        assert matched == list(range(first, first + size))


def test_ties_in_a_long_book(rng):
    # Here the tiles that are filled again get threads too.
    check_thread_counts(make_book(70_000, 3, rng), make_book(68_000, 3, rng))


def test_more_words_than_two_bytes_can_number(_):
    book = [f"w{i}" for i in range(70_000)]
    words = check_thread_counts(book, book[65_536:])["words"]
    assert [word["estimated"] for word in words] == [i < 65_536 for i in range(len(book))]


def test_a_book_as_long_as_war_and_peace(rng):
    book = make_book(600_000, 20_000, rng)
    heard, takes = narrate(book, rng)
    write_inputs(book, heard)
    start = time.monotonic()
    output = run()
    print(f"{len(book)} by {len(heard)} words took {time.monotonic() - start:.2f} s")
    assert run("--threads", "1") == output

    # That's less than the report, so it can't be held whole either.
    assert len(output) > 48 << 20
    check_memory(48)

    report = json.loads(output)
    words = report["words"]
    check_rules(words, book, heard)
    check_passages(report, book, heard)
    check_holding(report, heard, 10_000)
    check_memory(48, "--min-highlight", "10000")

    # A tie may give the start of a retake to an earlier take, so only nearly all will be exact.
    exact = sum(words[at]["start_ms"] == 400 * j for at, j in takes.items())
    print(f"{exact / len(takes):.2%} of the spoken words have the time of their last take")
    assert exact >= 0.99 * len(takes)


def test_a_tag_after_each_word(rng):
    book = make_book(600_000, 20_000, rng)
    write_inputs(book, narrate(book, rng)[0])
    output = run()
    with open("heard") as file:
        lines = file.readlines()
    with open("heard", "w") as file:
        for line in lines:
            end = line.split()[1]
            file.write(f"{line}{end} {end} {rng.choice(['<sil>', '[w0 w1]'])}\n")
    assert run() == output
    check_memory(48)


def test_a_line_of_brackets_that_are_never_closed(rng):
    # A search to the line's end for each of these would run out of time.
    book = make_book(600_000, 20_000, rng)
    write_inputs(book, [" ".join("<[" * 20 + word for word in book)])
    assert b'"estimated":true' not in run()


SMALL = """zero one two three four five six seven eight nine ten eleven twelve thirteen fourteen
fifteen sixteen seventeen eighteen nineteen""".split()
TENS = "- - twenty thirty forty fifty sixty seventy eighty ninety".split()


def count(n):
    if n < 20:
        return [SMALL[n]]
    if n < 100:
        return [TENS[n // 10]] + (count(n % 10) if n % 10 else [])
    unit, name = (100, "hundred") if n < 1000 else (1000, "thousand")
    return count(n // unit) + [name] + (count(n % unit) if n % unit else [])


def say_number(n):
    if not 1100 <= n <= 1999:
        return count(n)
    century, year = divmod(n, 100)
    return count(century) + (["hundred"] if year == 0 else ["oh"] * (year < 10) + count(year))


def test_a_long_book_with_spoken_forms(rng):
    entries = {f"w{rank}": [f"s{rank}", "w0", "s"][: 1 + rank % 3] for rank in range(50, 20_000, 7)}
    with open("list", "w") as file:
        file.writelines(f"{word} = {' '.join(form)}\n" for word, form in entries.items())

    def say(word):
        return say_number(int(word)) if word.isdigit() else entries.get(word, [word])

    book = make_book(600_000, 20_000, rng)
    for at in rng.sample(range(len(book)), 30_000):
        book[at] = str(rng.randrange(10 ** rng.randint(1, 6)))

    # The recognizer writes half of the words as the book does, and the rest as they're spoken.
    heard, _ = narrate([part for w in book for part in rng.choice([[w], say(w)])], rng)
    write_inputs(book, heard)
    options = ["--numbers", "--spoken", "list"]
    start = time.monotonic()
    output = run(*options)
    print(f"with spoken forms, that took {time.monotonic() - start:.2f} s")
    assert run("--threads", "1", *options) == output
    check_memory(80, *options)
    report = json.loads(output)
    check_holding(report, heard, 350, *options)

    # The same texts, spelled out here, need neither option.
    write_inputs([part for word in book for part in say(word)], [" ".join(say(w)) for w in heard])
    spelled = json.loads(run())
    assert report["score"] == spelled["score"]
    assert [(each["kind"], each["start_ms"], each["end_ms"]) for each in report["passages"]] == [
        (each["kind"], each["start_ms"], each["end_ms"]) for each in spelled["passages"]
    ]

    forms = map(say, heard)
    starts = (400 * j + 300 * k // len(f) for j, f in enumerate(forms) for k in range(len(f)))
    places, rest = {start: place for place, start in enumerate(starts)}, iter(spelled["words"])
    matches = (part["start_ms"] for part in spelled["words"] if not part["estimated"])
    matched = collections.Counter(start // 400 for start in matches)
    assert [word["text"] for word in report["words"]] == book
    for word in report["words"]:
        parts = [next(rest) for _ in say(word["text"])]
        assert (word["start_ms"], word["end_ms"]) == (parts[0]["start_ms"], parts[-1]["end_ms"])
        assert word["estimated"] == (
            any(part["estimated"] for part in parts)
            or places[parts[-1]["start_ms"]] - places[parts[0]["start_ms"]] >= len(parts)
            or any(matched[j] < len(say(heard[j])) for j in (p["start_ms"] // 400 for p in parts))
        ), word


def test_a_perfect_reading_of_numbered_lines(rng):
    # Spoken numbers share long phrases, which mustn't lead the draft astray. If they do, the whole
    # table is filled, which takes far more time and memory.
    book = make_book(600_000, 20_000, rng)
    book[::10] = map(str, range(0, len(book), 10))
    write_inputs(book, [" ".join(say_number(int(w))) if w.isdigit() else w for w in book])
    assert b'"estimated":true' not in run("--numbers")
    check_memory(80, "--numbers")


def test_memory_when_the_whole_table_is_filled(rng):
    # The texts are unrelated, so there are no pins. One bit for each cell would take 5 GB.
    write_inputs(make_book(200_000, 2000, rng), make_book(200_000, 2000, rng))
    check_memory(80)


if __name__ == "__main__":
    for test in [
        test_best_score,
        test_best_score_of_a_reading,
        test_a_chapter_that_is_printed_twice,
        test_one_chapter_of_a_long_book,
        test_ties_in_a_long_book,
        test_more_words_than_two_bytes_can_number,
        test_a_book_as_long_as_war_and_peace,
        test_a_tag_after_each_word,
        test_a_line_of_brackets_that_are_never_closed,
        test_a_long_book_with_spoken_forms,
        test_a_perfect_reading_of_numbered_lines,
        test_memory_when_the_whole_table_is_filled,
    ]:
        test(random.Random(1))
