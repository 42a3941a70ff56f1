// Which words are paired, when the narrator skips, repeats or reads just a part.
import server/scenarios
import ../main { check_recording }

test "an announcement is extra, and a repeated phrase is a retake" with scenarios {
  text = "Pip ran to the gate.\nShe saw a big brown cow.\nIt was eating grass.\n"
  said = """
    chapter one begins pip ran to the gate she saw a she saw a big brown cow it was eating grass
    """
  expected = """
    score 50
    Pip 1500-1900 ran 2000-2400 to 2500-2900 the 3000-3400 gate 3500-3900 She 5500-5900
    saw 6000-6400 a 6500-6900 big 7000-7400 brown 7500-7900 cow 8000-8400 It 8500-8900
    was 9000-9400 eating 9500-9900 grass 10000-10400
    extra line 1 0-1500 /chapter one begins
    retake line 2 3900-5500 /she saw a
    """
  check_recording(text, said, expected)
}

test "the last take of a retake wins in a chapter too" with scenarios {
  text = "Pip found her red hat.\nAnd so everyone loved that hat.\n"
  expected = """
    score 10
    Pip 1000-1400 found 1500-1900 her 2000-2400 red 2500-2900 hat 3000-3400 And~ 3400-3400
    so~ 3400-3400 everyone~ 3400-3400 loved~ 3400-3400 that~ 3400-3400 hat~ 3400-3400
    skipped line 2 3400-3400 And so everyone loved that hat/
    """
  check_recording(text, "pip found pip found her red hat", expected, "--threads 3")
}

test "the first take gets the highlight if an extra word follows the last" with scenarios {
  said = "we saw the big dog the big dog um run away"
  expected = """
    score 23
    We 0-400 saw 500-900 the 1000-1400 big 1500-1900 dog 2000-2400 run 4500-4900 away 5000-5400
    retake line 1 2400-4500 /the big dog um
    """
  check_recording("We saw the big dog run away.\n", said, expected)
}

test "a tie around a skip in the middle goes to the later word" with scenarios {
  text = "Run away, fox!\nStop that fox!\nGood night.\n"
  expected = """
    score 15
    Run 0-400 away 500-900 fox~ 900-933 Stop~ 933-966 that~ 966-1000 fox 1000-1400 Good 1500-1900
    night 2000-2400
    skipped line 1 900-1000 fox Stop that/
    """
  check_recording(text, "run away fox good night", expected)
}

test "a chapter's last word stays in that chapter" with scenarios {
  text = "It was dark.\nThen the woods grew very dark.\n"
  expected = """
    score 7
    It 0-400 was 500-900 dark 1000-1400 Then~ 1400-1400 the~ 1400-1400 woods~ 1400-1400
    grew~ 1400-1400 very~ 1400-1400 dark~ 1400-1400
    skipped line 2 1400-1400 Then the woods grew very dark/
    """
  check_recording(text, "it was dark", expected)
}

test "a chapter's last word stays there if it was misheard too" with scenarios {
  text = "It was dark.\nThen the woods grew very dark.\n"
  expected = """
    score 1
    It 0-400 was 500-900 dark~ 1000-1400 Then~ 1400-1400 the~ 1400-1400 woods~ 1400-1400
    grew~ 1400-1400 very~ 1400-1400 dark~ 1400-1400
    skipped line 1 900-1400 dark Then the woods grew very dark/bark
    """
  check_recording(text, "it was bark", expected)
}

test "a closing refrain stays with the verse that was read" with scenarios {
  text = """
    A cow came. Run, run, run!
    The horse trotted up. Run, run, run!
    One fox waited. Run, run, run!
    """
  expected = """
    score 18
    A~ 0-0 cow~ 0-0 came~ 0-0 Run~ 0-0 run~ 0-0 run~ 0-0 The 0-400 horse 500-900 trotted 1000-1400
    up 1500-1900 Run 2000-2400 run 2500-2900 run 3000-3400 One~ 3400-3400 fox~ 3400-3400
    waited~ 3400-3400 Run~ 3400-3400 run~ 3400-3400 run~ 3400-3400
    skipped line 1 0-0 A cow came Run run run/
    skipped line 3 3400-3400 One fox waited Run run run/
    """
  check_recording(text, "the horse trotted up run run run", expected, "--threads 1")
}

test "a recording of just a refrain goes to its first copy" with scenarios {
  text = "Our song:\nRow your boat.\nSing it again:\nRow your boat.\nGood night.\n"
  expected = """
    score 2
    Our~ 0-0 song~ 0-0 Row 0-400 your 500-900 boat 1000-1400 Sing~ 1400-1400 it~ 1400-1400
    again~ 1400-1400 Row~ 1400-1400 your~ 1400-1400 boat~ 1400-1400 Good~ 1400-1400
    night~ 1400-1400
    skipped line 3 1400-1400 Sing it again Row your boat Good night/
    """
  check_recording(text, "row your boat", expected)
}

test "the last word goes to the book's end if that scores better" with scenarios {
  text = "It was dark.\nThen the woods grew very dark.\n"
  expected = """
    score 11
    It 0-400 was 500-900 dark~ 900-920 Then~ 920-940 the~ 940-960 woods~ 960-980 grew~ 980-1000
    very 1000-1400 dark 1500-1900
    skipped line 1 900-1000 dark Then the woods grew/
    """
  check_recording(text, "it was very dark", expected)
}

test "extra speech after a chapter is paired with nothing" with scenarios {
  text = "It was dark.\nThen the woods grew very dark.\n"
  expected = """
    score 2
    It 0-400 was 500-900 dark 1000-1400 Then~ 1400-1816 the~ 1816-2233 woods~ 2233-2650
    grew~ 2650-3066 very~ 3066-3483 dark~ 3483-3900
    skipped line 2 1400-3900 Then the woods grew very dark/that is all for today
    """
  check_recording(text, "it was dark that is all for today", expected)
}
