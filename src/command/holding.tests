// What `--min-highlight` does.
import server/scenarios { run_command }
import ../main { check_lines, with_tool }

test "a short word is held, and isn't estimated for that" with scenarios {
  lines = """
    0.10 0.40 pip
    0.50 0.90 found
    1.00 1.07 a
    1.30 1.70 bright
    1.80 2.20 bead
    """
  expected = """
    score 20
    Pip 100-400 found 500-900 a 1000-1200 bright 1300-1700 bead 1800-2200
    """
  check_lines("Pip found a bright bead.\n", lines, expected, "--min-highlight 200")
}

test "a word that lasts no time is held, and one that lasts long enough is left alone"
    with scenarios {
  lines = """
    0.000 0.000 i
    0.400 0.599 am
    0.800 1.000 on
    1.200 1.401 the
    1.600 2.000 hill
    """
  expected = """
    score 20
    I 0-200 am 400-600 on 800-1000 the 1200-1401 hill 1600-2000
    """
  check_lines("I am on the hill.\n", lines, expected, "--min-highlight 200")
}

test "an estimated word is held, and its passage keeps its times" with scenarios {
  lines = """
    0.00 0.30 tom
    0.40 0.48 is
    0.80 0.86 the
    1.20 1.60 good
    1.70 2.10 dog
    """
  expected = """
    score 14
    Tom 0-300 is 400-650 a~ 800-1050 good 1200-1600 dog 1700-2100
    misheard line 1 480-1200 a/the
    """
  check_lines("Tom is a good dog.\n", lines, expected, "--min-highlight 250 --min-passage 1")
}

test "a word with a spoken form is measured and held as a whole" with scenarios {
  lines = """
    0.00 0.12 mister
    0.50 0.90 fox
    1.00 1.30 had
    1.40 1.50 twenty
    1.52 1.60 one
    2.00 2.40 hens
    2.50 2.80 and
    3.00 3.20 forty
    3.25 3.40 two
    3.80 4.20 eggs
    """
  expected = """
    score 40
    Mr 0-300 Fox 500-900 had 1000-1300 21 1400-1700 hens 2000-2400 and 2500-2800 42 3000-3400
    eggs 3800-4200
    """
  check_lines(
    "Mr. Fox had 21 hens and 42 eggs.\n",
    lines,
    expected,
    "--min-highlight 300 --numbers --spoken list",
    "Mr. = mister\n",
  )
}

test "a hold may run on through extra speech" with scenarios {
  lines = """
    0.00 0.07 a
    0.10 0.30 um
    0.50 0.90 cat
    """
  expected = """
    score 3
    A 0-200 cat 500-900
    """
  check_lines("A cat.\n", lines, expected, "--min-highlight 200")
}

test "a hold stops where the next word starts, even if that one was skipped" with scenarios {
  lines = """
    0.00 0.07 i
    0.07 0.15 am
    0.20 0.27 a
    0.60 0.70 big
    1.00 1.40 cat
    """
  expected = """
    score 15
    I 0-70 am 70-200 a 200-270 very~ 270-600 big 600-800 cat 1000-1400
    """
  check_lines("I am a very big cat.\n", lines, expected, "--min-highlight 200")
}

test "a hold gains nothing with no pause after it, or just before a skipped word" with scenarios {
  lines = """
    0.00 0.08 i
    0.08 0.30 saw
    0.40 0.46 a
    0.90 1.00 red
    1.15 1.50 bird
    1.60 1.70 go
    2.00 2.40 by
    """
  expected = """
    score 23
    I 0-80 saw 80-300 a 400-460 tiny~ 460-900 red 900-1100 bird 1150-1500 go 1600-1800 by 2000-2400
    """
  check_lines("I saw a tiny red bird go by.\n", lines, expected, "--min-highlight 200")
}

test "no word is held past the end of the transcript's last word" with scenarios {
  lines = """
    0.00 0.40 here
    0.50 0.60 we
    1.00 1.08 go
    1.10 1.15 um
    """
  expected = """
    score 7
    Here 0-400 we 500-800 go 1000-1150
    """
  check_lines("Here we go.\n", lines, expected, "--min-highlight 300")
}

test "with an empty transcript, there's no time to hold a word for" with scenarios {
  check_lines("A cat.\n", "", "score -5 A~ 0-0 cat~ 0-0", "--min-highlight 200")
}

test "a transcript of only tags has no time to hold a word for" with scenarios {
  expected = """
    score -5
    Nobody~ 0-0 read~ 0-0 this~ 0-0 page~ 0-0
    skipped line 1 0-0 Nobody read this page/
    """
  lines = "0 3 [music]\n3 4 <sil>\n"
  check_lines("Nobody read\nthis page.\n", lines, expected, "--min-highlight 200")
}

test "--min-highlight 0 holds nothing" with scenarios {
  lines = """
    0.00 0.05 so
    0.40 0.48 am
    0.90 0.97 i
    """
  expected = """
    score 12
    So 0-50 am 400-480 I 900-970
    """
  check_lines("So am I.\n", lines, expected, "--min-highlight 0")
}

test "a word can be held for ten seconds" with scenarios {
  lines = """
    1.00 1.20 up
    15.00 15.30 and
    30.00 30.50 away
    """
  expected = """
    score 12
    Up 1000-11000 and 15000-25000 away 30000-30500
    """
  check_lines("Up and away.\n", lines, expected, "--min-highlight 10000")
}

test "a --min-highlight that isn't a whole number from 0 to 10000 exits with 2" with scenarios {
  wrong = each("10001", "-1", "1.5", "1e3", "200ms", "1,000", "99999999999999999999")
  with_tool(() => {
    ran = run_command("--min-highlight {wrong} book heard")
    expect ran.exit_code == 2 and ran.stdout == "" and ran.stderr.contains("min-highlight")
  })
}
