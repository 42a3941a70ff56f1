// These tests run the real main on a simulated machine.
import random
import server/scenarios { CommandResult, run_command, start_command, write_file }
import ./plain_report
import ./printed
import ./samples

const sample_book = "“The big cat sat,”\nsaid Zoë."
const heard = "0.1 0.3 the\n0.5 0.9 cat\n0.9 1.2 sat\n1.5 1.8 sad\n1.8 2.4 zoë\n"

fn with_tool(scene: fn()) {
  scenarios.run(main, autostart: false, files: [("book", sample_book), ("heard", heard)], scene)
}

test "it prints each word's times" with scenarios {
  expected = """
    \{"score":9,
    "words":[
    \{"text":"The","offset":3,"start_ms":100,"end_ms":300,"estimated":false},
    \{"text":"big","offset":7,"start_ms":300,"end_ms":500,"estimated":true},
    \{"text":"cat","offset":11,"start_ms":500,"end_ms":900,"estimated":false},
    \{"text":"sat","offset":15,"start_ms":900,"end_ms":1200,"estimated":false},
    \{"text":"said","offset":23,"start_ms":1500,"end_ms":1800,"estimated":true},
    \{"text":"Zoë","offset":28,"start_ms":1800,"end_ms":2400,"estimated":false}
    ],
    "passages":[
    ]}

    """
  with_tool(() => {
    expect run_command("book heard") == CommandResult { stdout: expected }
    expect run_command("--threads 3 book heard") == CommandResult { stdout: expected }
  })
}

test "--min-passage lists smaller passages" with scenarios {
  with_tool(() => {
    expect run_command("--min-passage 2 book heard").stdout.contains(
      `{"kind":"misheard","line":1,"first_word":1,"word_count":4,"start_ms":300,"end_ms":1800,`
        + `"book":"big cat sat said","heard":"cat sat sad"}`
    )
  })
}

const demo_book: [u8] = embed "../demo/book.txt"
const demo_transcript: [u8] = embed "../demo/transcript.txt"
const demo_report: [u8] = embed "../demo/report.json"

test "the demo has a passage of each kind" with scenarios {
  with_tool(() => {
    write_file("book", demo_book)
    write_file("heard", demo_transcript)
    expect run_command("book heard") == CommandResult { stdout: demo_report.utf8_lossy() }
  })
}

test "empty files give an empty report" with scenarios {
  with_tool(() => {
    write_file("empty", "")
    expect run_command("empty empty").stdout
      == "\{\"score\":0,\n\"words\":[\n],\n\"passages\":[\n]}\n"
  })
}

test "a bad transcript exits with 1, and prints no report" with scenarios {
  with_tool(() => {
    write_file("bad", "5 6 the\n0 1 cat\n")
    stderr = "readalong: line 2 of the transcript: the word starts before the one above it does\n"
    expect run_command("book bad") == CommandResult { exit_code: 1, stderr }
  })
}

test "a transcript whose lines end with CR alone is refused" with scenarios {
  with_tool(() => {
    write_file("bad", heard.replace("\n", "\r"))
    stderr = "readalong: line 1 of the transcript: a line must end with LF or CR LF\n"
    expect run_command("book bad") == CommandResult { exit_code: 1, stderr }
  })
}

test "an unreadable file or a wrong option exits with 2" with scenarios {
  with_tool(() => {
    expect run_command("x heard")
      == CommandResult { exit_code: 2, stderr: "readalong: \"x\": no such file or folder\n" }
    write_file("latin1", [u8('Z'), 'o', 0xeb])
    expect run_command("latin1 heard").exit_code == 2
    expect run_command("book").exit_code == 2
    expect run_command("--threads 0 book heard").exit_code == 2
  })
}

test "a reader that goes away ends the tool with 141" with scenarios {
  with_tool(() => {
    process = start_command("book heard")
    process.close_output()
    expect process.wait_for_exit(1m) == 141
  })
}

test "it prints what the plain version does" (seed: u64) with scenarios {
  set_time_limit(120s)
  var rng = random.new(seed)
  inputs = samples.inputs(edit rng, size_limit: 60)
  stdout = plain_report.report(inputs)
  with_tool(() => {
    write_file("book", inputs.book)
    write_file("heard", inputs.heard)
    expect run_command("--min-passage 1 book heard") == CommandResult { stdout }
  })
}

// Aligns a recording that has a word every 500 ms.
fn check_recording(book_text: Str, said: Str, expected: Str, options: Str = "", list: Str = "") {
  var lines = ""
  for i, word in said.words().list() {
    lines.add("{F64(i) / 2.0} {(F64(i) / 2.0 + 0.4).to_fixed(1)} {word}\n")
  }

  check_lines(book_text, lines, expected, options, list)
}

// The report is given in short, with a ~ after each estimated word.
fn check_lines(book_text: Str, lines: Str, expected: Str, options: Str, list: Str = "") {
  with_tool(() => {
    write_file("list", list)
    write_file("book", book_text)
    write_file("heard", lines)
    ran = run_command("{options} book heard")
    expect ran.exit_code == 0
    decoded = printed.decode(ran.stdout)
    var short = "score {decoded.score}"
    for word in decoded.words {
      expect book_text[word.offset..].starts_with(word.text)
      short.add(" {word.text}{if word.estimated { "~" } else { "" }} {word.start_ms}-{word.end_ms}")
    }

    for found in decoded.passages {
      covered = decoded.words[found.first_word..][..found.word_count]
      expect covered.map(word => word.text).join(" ") == found.book
      short.add(
        " {found.kind} line {found.line} {found.start_ms}-{found.end_ms} {found.book}/{found.heard}"
      )
    }

    expect short == expected.replace("\n", " ")
  })
}

test "a chapter's last word stays in that chapter" with scenarios {
  text = "It was dark.\nThen the woods grew very dark.\n"
  expected = """
    score 7
    It 0-400 was 500-900 dark 1000-1400 Then~ 1400-1400 the~ 1400-1400 woods~ 1400-1400
    grew~ 1400-1400 very~ 1400-1400 dark~ 1400-1400
    skipped line 2 1400-1400 Then the woods grew very dark/
    """
  check_recording(text, "it was dark", expected)
}

test "a chapter's last word stays there if it was misheard too" with scenarios {
  text = "It was dark.\nThen the woods grew very dark.\n"
  expected = """
    score 1
    It 0-400 was 500-900 dark~ 1000-1400 Then~ 1400-1400 the~ 1400-1400 woods~ 1400-1400
    grew~ 1400-1400 very~ 1400-1400 dark~ 1400-1400
    skipped line 1 900-1400 dark Then the woods grew very dark/bark
    """
  check_recording(text, "it was bark", expected)
}

test "a closing refrain stays with the verse that was read" with scenarios {
  text = """
    A cow came. Run, run, run!
    The horse trotted up. Run, run, run!
    One fox waited. Run, run, run!
    """
  expected = """
    score 18
    A~ 0-0 cow~ 0-0 came~ 0-0 Run~ 0-0 run~ 0-0 run~ 0-0 The 0-400 horse 500-900 trotted 1000-1400
    up 1500-1900 Run 2000-2400 run 2500-2900 run 3000-3400 One~ 3400-3400 fox~ 3400-3400
    waited~ 3400-3400 Run~ 3400-3400 run~ 3400-3400 run~ 3400-3400
    skipped line 1 0-0 A cow came Run run run/
    skipped line 3 3400-3400 One fox waited Run run run/
    """
  check_recording(text, "the horse trotted up run run run", expected, "--threads 1")
}

test "a recording of just a refrain goes to its first copy" with scenarios {
  text = "Our song:\nRow your boat.\nSing it again:\nRow your boat.\nGood night.\n"
  expected = """
    score 2
    Our~ 0-0 song~ 0-0 Row 0-400 your 500-900 boat 1000-1400 Sing~ 1400-1400 it~ 1400-1400
    again~ 1400-1400 Row~ 1400-1400 your~ 1400-1400 boat~ 1400-1400 Good~ 1400-1400
    night~ 1400-1400
    skipped line 3 1400-1400 Sing it again Row your boat Good night/
    """
  check_recording(text, "row your boat", expected)
}

test "the last take of a retake wins in a chapter too" with scenarios {
  text = "Pip found her red hat.\nAnd so everyone loved that hat.\n"
  expected = """
    score 10
    Pip 1000-1400 found 1500-1900 her 2000-2400 red 2500-2900 hat 3000-3400 And~ 3400-3400
    so~ 3400-3400 everyone~ 3400-3400 loved~ 3400-3400 that~ 3400-3400 hat~ 3400-3400
    skipped line 2 3400-3400 And so everyone loved that hat/
    """
  check_recording(text, "pip found pip found her red hat", expected, "--threads 3")
}

test "the last word goes to the book's end if that scores better" with scenarios {
  text = "It was dark.\nThen the woods grew very dark.\n"
  expected = """
    score 11
    It 0-400 was 500-900 dark~ 900-920 Then~ 920-940 the~ 940-960 woods~ 960-980 grew~ 980-1000
    very 1000-1400 dark 1500-1900
    skipped line 1 900-1000 dark Then the woods grew/
    """
  check_recording(text, "it was very dark", expected)
}

test "a tie around a skip in the middle goes to the later word" with scenarios {
  text = "Run away, fox!\nStop that fox!\nGood night.\n"
  expected = """
    score 15
    Run 0-400 away 500-900 fox~ 900-933 Stop~ 933-966 that~ 966-1000 fox 1000-1400 Good 1500-1900
    night 2000-2400
    skipped line 1 900-1000 fox Stop that/
    """
  check_recording(text, "run away fox good night", expected)
}

test "extra speech after a chapter is paired with nothing" with scenarios {
  text = "It was dark.\nThen the woods grew very dark.\n"
  expected = """
    score 2
    It 0-400 was 500-900 dark 1000-1400 Then~ 1400-1816 the~ 1816-2233 woods~ 2233-2650
    grew~ 2650-3066 very~ 3066-3483 dark~ 3483-3900
    skipped line 2 1400-3900 Then the woods grew very dark/that is all for today
    """
  check_recording(text, "it was dark that is all for today", expected)
}

test "a title, a number and a year light for all of their spoken words" with scenarios {
  text = "Chapter 1\nMr. Fox had 21 hens in 1984.\n"
  said = "chapter one mister fox had twenty one hens in nineteen eighty four"
  expected = """
    score 48
    Chapter 0-400 1 500-900 Mr 1000-1400 Fox 1500-1900 had 2000-2400 21 2500-3400 hens 3500-3900
    in 4000-4400 1984 4500-5900
    """
  check_recording(text, said, expected, "--numbers --spoken list", "Mr. = mister\n")
}

test "spoken forms replace words in the transcript too" with scenarios {
  text = "Good night, two owls. Goodnight, 2 bats and 21 mice.\n"
  lines = """
    0.0 0.501 goodnight
    0.6 0.9 2
    1.0 1.4 owls
    2.0 2.4 good
    2.5 2.9 night
    3.0 3.4 two
    3.5 4.5 bats and 21
    4.6 5.0 mice
    """
  expected = """
    score 48
    Good 0-250 night 250-501 two 600-900 owls 1000-1400 Goodnight 2000-2900 2 3000-3400
    bats 3500-3833 and 3833-4166 21 4166-4500 mice 4600-5000
    """
  check_lines(
    text,
    lines,
    expected,
    "--numbers --spoken list",
    "\u{feff}\r\nGOODNIGHT=good-night\r\n",
  )
}

test "numbers are spoken by the rules, unless they have an entry" with scenarios {
  text = "0 13 40 1,000 1099 1100 1,905 2000 911 007 3.5 21st 999,999 1000000\n"
  said = """
    zero thirteen forty one thousand one thousand ninety nine eleven hundred nineteen oh five two
    thousand nine one one 007 3.5 21st nine hundred ninety nine thousand nine hundred ninety nine
    1,000,000
    """
  expected = """
    score 128
    0 0-400 13 500-900 40 1000-1400 1,000 1500-2400 1099 2500-4400 1100 4500-5400 1,905 5500-6900
    2000 7000-7900 911 8000-9400 007 9500-9900 3.5 10000-10400 21st 10500-10900 999,999 11000-15400
    1000000 15500-15900
    """
  check_recording(text, said, expected, "--numbers --spoken list", "911 = nine one one\n")
}

test "a number that's read with another word in it is estimated" with scenarios {
  text = "We saw 105 geese fly by\nand 342 ducks.\n"
  said = "we saw one hundred and five geese fly by and three hundred fifty two ducks"
  expected = """
    score 45
    We 0-400 saw 500-900 105~ 1000-2900 geese 3000-3400 fly 3500-3900 by 4000-4400 and 4500-4900
    342~ 5000-6900 ducks 7000-7400
    extra line 1 1900-2500 105/and
    misheard line 2 5900-6500 342/fifty
    """
  check_recording(text, said, expected, "--numbers --min-passage 1")
}

test "a skipped long number gets several shares of the pause" with scenarios {
  text = "In 1984 we had\n21 red hens, 365 eggs\nand a very old cat.\n"
  said = "in nineteen eighty nineteen eighty four we had twenty and a very old cat"
  expected = """
    score 38
    In 0-400 1984 1500-2900 we 3000-3400 had 3500-3900 21~ 4000-4412 red~ 4412-4425 hens~ 4425-4437
    365~ 4437-4487 eggs~ 4487-4500 and 4500-4900 a 5000-5400 very 5500-5900 old 6000-6400
    cat 6500-6900
    skipped line 2 4400-4500 21 red hens 365 eggs/
    """
  check_recording(text, said, expected, "--numbers")
}

test "a passage gives the words as they're written" with scenarios {
  text = "Dr Owl said it was OK to eat 2 pies.\n"
  said = "doctor owl said it was TV to eat two pies"
  expected = """
    score 26
    Dr 0-400 Owl 500-900 said 1000-1400 it 1500-1900 was 2000-2400 OK~ 2500-2900 to 3000-3400
    eat 3500-3900 2~ 4000-4400 pies 4500-4900
    misheard line 1 2400-4500 OK to eat 2/TV to eat two
    """
  check_recording(
    text,
    said,
    expected,
    "--min-passage 1 --spoken list",
    "Dr = doctor\nOK = o k\nTV = t v\n",
  )
}

test "a bad list exits with 1, and prints no report" with scenarios {
  with_tool(() => {
    write_file("list", "St. = saint\n\nst = street\n")
    repeated = "line 3 of the spoken list \"list\": the word before the = has an entry already"
    expect run_command("--spoken list book heard")
      == CommandResult { exit_code: 1, stderr: "readalong: {repeated}\n" }

    write_file("list", "Mr = mister\nR2 = r 2\n")
    chained = "line 2 of the spoken list \"list\": a word after the = has a spoken form of its own"
    expect run_command("--numbers --spoken list book heard")
      == CommandResult { exit_code: 1, stderr: "readalong: {chained}\n" }
    expect run_command("--spoken list book heard").exit_code == 0
  })
}

test "an empty list changes nothing, and an unreadable one exits with 2" with scenarios {
  with_tool(() => {
    write_file("empty", "")
    expect run_command("--spoken empty book heard") == run_command("book heard")
    write_file("latin1", [u8('Z'), 'o', 0xeb, '=', 'z'])
    expect run_command("--spoken latin1 book heard")
      == CommandResult { exit_code: 2, stderr: "readalong: \"latin1\": it isn't UTF-8 text\n" }
    expect run_command("--spoken x book heard")
      == CommandResult { exit_code: 2, stderr: "readalong: \"x\": no such file or folder\n" }
  })
}

test "a short word is held, and isn't estimated for that" with scenarios {
  lines = """
    0.10 0.40 pip
    0.50 0.90 found
    1.00 1.07 a
    1.30 1.70 bright
    1.80 2.20 bead
    """
  expected = """
    score 20
    Pip 100-400 found 500-900 a 1000-1200 bright 1300-1700 bead 1800-2200
    """
  check_lines("Pip found a bright bead.\n", lines, expected, "--min-highlight 200")
}

test "a word that lasts no time is held, and one that lasts long enough is left alone"
    with scenarios {
  lines = """
    0.000 0.000 i
    0.400 0.599 am
    0.800 1.000 on
    1.200 1.401 the
    1.600 2.000 hill
    """
  expected = """
    score 20
    I 0-200 am 400-600 on 800-1000 the 1200-1401 hill 1600-2000
    """
  check_lines("I am on the hill.\n", lines, expected, "--min-highlight 200")
}

test "an estimated word is held, and its passage keeps its times" with scenarios {
  lines = """
    0.00 0.30 tom
    0.40 0.48 is
    0.80 0.86 the
    1.20 1.60 good
    1.70 2.10 dog
    """
  expected = """
    score 14
    Tom 0-300 is 400-650 a~ 800-1050 good 1200-1600 dog 1700-2100
    misheard line 1 480-1200 a/the
    """
  check_lines("Tom is a good dog.\n", lines, expected, "--min-highlight 250 --min-passage 1")
}

test "a word with a spoken form is measured and held as a whole" with scenarios {
  lines = """
    0.00 0.12 mister
    0.50 0.90 fox
    1.00 1.30 had
    1.40 1.50 twenty
    1.52 1.60 one
    2.00 2.40 hens
    2.50 2.80 and
    3.00 3.20 forty
    3.25 3.40 two
    3.80 4.20 eggs
    """
  expected = """
    score 40
    Mr 0-300 Fox 500-900 had 1000-1300 21 1400-1700 hens 2000-2400 and 2500-2800 42 3000-3400
    eggs 3800-4200
    """
  check_lines(
    "Mr. Fox had 21 hens and 42 eggs.\n",
    lines,
    expected,
    "--min-highlight 300 --numbers --spoken list",
    "Mr. = mister\n",
  )
}

test "no word is held past the end of the transcript's last word" with scenarios {
  lines = """
    0.00 0.40 here
    0.50 0.60 we
    1.00 1.08 go
    1.10 1.15 um
    """
  expected = """
    score 7
    Here 0-400 we 500-800 go 1000-1150
    """
  check_lines("Here we go.\n", lines, expected, "--min-highlight 300")
}

test "--min-highlight 0 holds nothing" with scenarios {
  lines = """
    0.00 0.05 so
    0.40 0.48 am
    0.90 0.97 i
    """
  expected = """
    score 12
    So 0-50 am 400-480 I 900-970
    """
  check_lines("So am I.\n", lines, expected, "--min-highlight 0")
}

test "a word can be held for ten seconds" with scenarios {
  lines = """
    1.00 1.20 up
    15.00 15.30 and
    30.00 30.50 away
    """
  expected = """
    score 12
    Up 1000-11000 and 15000-25000 away 30000-30500
    """
  check_lines("Up and away.\n", lines, expected, "--min-highlight 10000")
}

test "a hold stops where the next word starts, even if that one was skipped" with scenarios {
  lines = """
    0.00 0.07 i
    0.07 0.15 am
    0.20 0.27 a
    0.60 0.70 big
    1.00 1.40 cat
    """
  expected = """
    score 15
    I 0-70 am 70-200 a 200-270 very~ 270-600 big 600-800 cat 1000-1400
    """
  check_lines("I am a very big cat.\n", lines, expected, "--min-highlight 200")
}

test "a hold may run on through extra speech" with scenarios {
  lines = """
    0.00 0.07 a
    0.10 0.30 um
    0.50 0.90 cat
    """
  expected = """
    score 3
    A 0-200 cat 500-900
    """
  check_lines("A cat.\n", lines, expected, "--min-highlight 200")
}

test "with an empty transcript, there's no time to hold a word for" with scenarios {
  check_lines("A cat.\n", "", "score -5 A~ 0-0 cat~ 0-0", "--min-highlight 200")
}

test "a --min-highlight that isn't a whole number from 0 to 10000 exits with 2" with scenarios {
  wrong = each("10001", "-1", "1.5", "1e3", "200ms", "1,000", "99999999999999999999")
  with_tool(() => {
    ran = run_command("--min-highlight {wrong} book heard")
    expect ran.exit_code == 2 and ran.stdout == "" and ran.stderr.contains("min-highlight")
  })
}

test "a <sil> after each word isn't speech" with scenarios {
  lines = """
    0.0 0.4 pip
    0.4 0.5 <sil>
    0.5 0.9 heard
    0.9 1.0 <sil>
    1.0 1.4 music
    1.4 1.5 <sil>
    1.5 1.9 and
    1.9 2.0 <sil>
    2.0 2.4 ran
    2.4 2.5 <sil>
    2.5 2.9 home
    2.9 3.0 <sil>
    """
  expected = """
    score 24
    Pip 0-400 heard 500-900 music 1000-1400 and 1500-1900 ran 2000-2400 home 2500-2900
    """
  check_lines("Pip heard music and ran home.\n", lines, expected, "")
}

test "a tag counts as a space, unless it's unk or is in the book" with scenarios {
  lines = """
    0 0.8 she loved
    1 3 [music]
    3 3.4 <breath>then [door slams]
    3.5 3.9 <UNK>
    4 5.2 ran[noise]far <away
    """
  expected = """
    score 17
    She 0-400 loved 400-800 music~ 800-3000 Then 3000-3400 Pip~ 3500-3900 ran 4000-4400
    far 4400-4800 away 4800-5200
    misheard line 1 800-4000 music Then Pip/then UNK
    """
  check_lines("She loved music. [Then] Pip ran far away.\n", lines, expected, "--min-passage 1")
}

test "a column of confidences exits with 1, and prints no report" with scenarios {
  with_tool(() => {
    write_file("book", "The dog ran off.\n")
    write_file("bad", "0 0.4 the\n0.5 0.9 dog\t0.98\n1 1.4 ran 1.00\n1.5 1.9 off 0.87\n")
    ran = run_command("book bad")
    expect ran.exit_code == 1 and ran.stdout == ""
    expect ran.stderr.contains("line 2 of the transcript") and ran.stderr.contains("confidence")
  })
}

test "other lines that end in a number are speech" with scenarios {
  lines = """
    0 0.9 it weighs 0.5
    1 1.8 or 1.5
    2 2.8 and 1
    3 3.4 more
    """
  expected = """
    score 32
    It 0-300 weighs 300-600 0.5 600-900 or 1000-1400 1.5 1400-1800 and 2000-2400 1 2400-2800
    more 3000-3400
    """
  check_lines("It weighs 0.5 or 1.5 and 1 more.\n", lines, expected, "")
}

test "a number that's only part of the one that was heard is estimated" with scenarios {
  text = "He had 20 sheep and 5 cows and twenty-five hens and 30 pigs.\n"
  said = "he had 25 sheep and 45 cows and 25 hens and thirty two pigs"
  expected = """
    score 41
    He 0-400 had 500-900 20~ 1000-1200 sheep 1500-1900 and 2000-2400 5~ 2700-2900 cows 3000-3400
    and 3500-3900 twenty 4000-4200 five 4200-4400 hens 4500-4900 and 5000-5400 30 5500-5900
    pigs 6500-6900
    """
  check_recording(text, said, expected, "--numbers --min-passage 5")
}

test "so is a word that's only part of a heard word's form, from a list too" with scenarios {
  expected = """
    score 6
    A 0-400 good~ 500-700 twenty~ 1500-1700 sheep 2000-2400
    """
  check_recording(
    "A good twenty sheep.\n",
    "a goodnight um 25 sheep",
    expected,
    "--numbers --spoken list --min-passage 9",
    "goodnight = good night\n",
  )
}

test "a heard word that all matches marks nothing, even around a skipped word" with scenarios {
  expected = """
    score 11
    one 0-133 hundred 133-266 and~ 266-266 five 266-400 geese 500-900
    """
  check_recording("one hundred and five geese\n", "105 geese", expected, "--numbers")
}

test "a list with a comment exits with 1, and prints no report" with scenarios {
  stderr = "of the spoken list \"list\": a list can't have a comment, or any # or //\n"
  with_tool(() => {
    write_file("book", "In 1250 he left.\n")
    write_file("heard", "0.0 0.4 in\n0.5 0.9 twelve\n1.0 1.4 fifty\n1.5 1.9 he\n2.0 2.4 left\n")
    write_file("list", "# 1250 = one thousand two hundred fifty\n")
    expect run_command("--numbers --spoken list book heard")
      == CommandResult { exit_code: 1, stderr: "readalong: line 1 {stderr}" }

    write_file("book", "Mr. Fox met Dr. Owl.\n")
    write_file("heard", "0.0 0.4 mister\n0.5 0.9 fox\n1.0 1.4 met\n1.5 1.9 doctor\n2.0 2.4 owl\n")
    write_file("list", "Dr. = doctor\nMr. = mister {each("//", "#")} the title\n")
    expect run_command("--spoken list book heard")
      == CommandResult { exit_code: 1, stderr: "readalong: line 2 {stderr}" }
  })
}

test "a line with no word may end before it starts" with scenarios {
  lines = "5 4 ♪\n6 7 hello\n6.5 2 [applause]\n7.5 8 there\n"
  check_lines("Hello there\n", lines, "score 8 Hello 6000-7000 there 7500-8000", "")
}

test "a hold gains nothing with no pause after it, or just before a skipped word" with scenarios {
  lines = """
    0.00 0.08 i
    0.08 0.30 saw
    0.40 0.46 a
    0.90 1.00 red
    1.15 1.50 bird
    1.60 1.70 go
    2.00 2.40 by
    """
  expected = """
    score 23
    I 0-80 saw 80-300 a 400-460 tiny~ 460-900 red 900-1100 bird 1150-1500 go 1600-1800 by 2000-2400
    """
  check_lines("I saw a tiny red bird go by.\n", lines, expected, "--min-highlight 200")
}

test "an announcement is extra, and a repeated phrase is a retake" with scenarios {
  text = "Pip ran to the gate.\nShe saw a big brown cow.\nIt was eating grass.\n"
  said = """
    chapter one begins pip ran to the gate she saw a she saw a big brown cow it was eating grass
    """
  expected = """
    score 50
    Pip 1500-1900 ran 2000-2400 to 2500-2900 the 3000-3400 gate 3500-3900 She 5500-5900
    saw 6000-6400 a 6500-6900 big 7000-7400 brown 7500-7900 cow 8000-8400 It 8500-8900
    was 9000-9400 eating 9500-9900 grass 10000-10400
    extra line 1 0-1500 /chapter one begins
    retake line 2 3900-5500 /she saw a
    """
  check_recording(text, said, expected)
}

test "the first take gets the highlight if an extra word follows the last" with scenarios {
  said = "we saw the big dog the big dog um run away"
  expected = """
    score 23
    We 0-400 saw 500-900 the 1000-1400 big 1500-1900 dog 2000-2400 run 4500-4900 away 5000-5400
    retake line 1 2400-4500 /the big dog um
    """
  check_recording("We saw the big dog run away.\n", said, expected)
}

test "both files may have a byte-order mark and CR LF, and lines may overlap" with scenarios {
  text = "\u{feff}“Don’t, Zoë!”\r\nSTRASSE ice-cream 小猫\r\n"
  lines = "\u{feff}0 0.7 dont\r\n0.5 0.9 ZOË\r\n\r\n1\t1.4\tstraße\r\n1.5 2.1 ice cream\r\n"
    + "2.2 2.3 小\r\n2.2 2.6 猫\r\n"
  expected = """
    score 28
    Don’t 0-500 Zoë 500-900 STRASSE 1000-1400 ice 1500-1800 cream 1800-2100 小 2200-2200
    猫 2200-2600
    """
  check_lines(text, lines, expected, "")
}

test "an entry serves every word that matches it, whatever its case or sign" with scenarios {
  said = "the united states paid us five dollars for five days"
  expected = """
    score 39
    The 0-400 US 500-1400 paid 1500-1900 us 2000-2400 5 2500-3400 for 3500-3900 5~ 4000-4500
    days 4500-4900
    skipped line 1 4400-4500 5/
    """
  list = "US = united states\n$5 = five dollars\n"
  text = "The US paid us $5 for 5 days.\n"
  check_recording(text, said, expected, "--min-passage 1 --spoken list", list)
}

test "a transcript of only tags has no time to hold a word for" with scenarios {
  expected = """
    score -5
    Nobody~ 0-0 read~ 0-0 this~ 0-0 page~ 0-0
    skipped line 1 0-0 Nobody read this page/
    """
  lines = "0 3 [music]\n3 4 <sil>\n"
  check_lines("Nobody read\nthis page.\n", lines, expected, "--min-highlight 200")
}

test "chapters whose clocks each start at zero are refused" with scenarios {
  with_tool(() => {
    write_file("book", "One fox.\nTwo owls.\n")
    write_file("heard", "0.0 0.4 one\n0.5 0.9 fox\n\n0.0 0.4 two\n0.5 0.9 owls\n")
    stderr = "readalong: line 4 of the transcript: the word starts before the one above it does\n"
    expect run_command("book heard") == CommandResult { exit_code: 1, stderr }
  })
}

test "only the last --spoken counts" with scenarios {
  stdout = """
    \{"score":14,
    "words":[
    \{"text":"Dr","offset":0,"start_ms":0,"end_ms":400,"estimated":true},
    \{"text":"Owl","offset":4,"start_ms":500,"end_ms":900,"estimated":false},
    \{"text":"met","offset":8,"start_ms":1000,"end_ms":1400,"estimated":false},
    \{"text":"Mr","offset":12,"start_ms":1500,"end_ms":1900,"estimated":false},
    \{"text":"Fox","offset":16,"start_ms":2000,"end_ms":2400,"estimated":false}
    ],
    "passages":[
    ]}

    """
  with_tool(() => {
    write_file("book", "Dr. Owl met Mr. Fox.\n")
    write_file("heard", "0.0 0.4 doctor\n0.5 0.9 owl\n1.0 1.4 met\n1.5 1.9 mister\n2.0 2.4 fox\n")
    write_file("first", "Dr. = doctor\n")
    write_file("last", "Mr. = mister\n")
    expect run_command("--spoken first --spoken last book heard") == CommandResult { stdout }
  })
}
