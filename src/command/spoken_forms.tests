// What `--numbers` and `--spoken` do, and the lists that are refused.
import server/scenarios { CommandResult, run_command, write_file }
import ../main { check_lines, check_recording, with_tool }

test "a title, a number and a year light for all of their spoken words" with scenarios {
  text = "Chapter 1\nMr. Fox had 21 hens in 1984.\n"
  said = "chapter one mister fox had twenty one hens in nineteen eighty four"
  expected = """
    score 48
    Chapter 0-400 1 500-900 Mr 1000-1400 Fox 1500-1900 had 2000-2400 21 2500-3400 hens 3500-3900
    in 4000-4400 1984 4500-5900
    """
  check_recording(text, said, expected, "--numbers --spoken list", "Mr. = mister\n")
}

const demo_book: [u8] = embed "../../demo/forms/book.txt"
const demo_transcript: [u8] = embed "../../demo/forms/transcript.txt"
const demo_list: [u8] = embed "../../demo/forms/spoken.txt"

test "no word of the demo of spoken forms is estimated" with scenarios {
  expected = """
    score 40
    Mr 0-400 Fox 500-900 had 1000-1400 21 1500-2400 hens 2500-2900 in 3000-3400 1984 3500-4900
    """
  (text, lines) = (demo_book.utf8_lossy(), demo_transcript.utf8_lossy())
  check_lines(text, lines, expected, "--numbers --spoken list", demo_list.utf8_lossy())
}

test "numbers are spoken by the rules, unless they have an entry" with scenarios {
  text = "0 13 40 1,000 1099 1100 1,905 2000 911 007 3.5 21st 999,999 1000000\n"
  said = """
    zero thirteen forty one thousand one thousand ninety nine eleven hundred nineteen oh five two
    thousand nine one one 007 3.5 21st nine hundred ninety nine thousand nine hundred ninety nine
    1,000,000
    """
  expected = """
    score 128
    0 0-400 13 500-900 40 1000-1400 1,000 1500-2400 1099 2500-4400 1100 4500-5400 1,905 5500-6900
    2000 7000-7900 911 8000-9400 007 9500-9900 3.5 10000-10400 21st 10500-10900 999,999 11000-15400
    1000000 15500-15900
    """
  check_recording(text, said, expected, "--numbers --spoken list", "911 = nine one one\n")
}

test "spoken forms replace words in the transcript too" with scenarios {
  text = "Good night, two owls. Goodnight, 2 bats and 21 mice.\n"
  lines = """
    0.0 0.501 goodnight
    0.6 0.9 2
    1.0 1.4 owls
    2.0 2.4 good
    2.5 2.9 night
    3.0 3.4 two
    3.5 4.5 bats and 21
    4.6 5.0 mice
    """
  expected = """
    score 48
    Good 0-250 night 250-501 two 600-900 owls 1000-1400 Goodnight 2000-2900 2 3000-3400
    bats 3500-3833 and 3833-4166 21 4166-4500 mice 4600-5000
    """
  check_lines(
    text,
    lines,
    expected,
    "--numbers --spoken list",
    "\u{feff}\r\nGOODNIGHT=good-night\r\n",
  )
}

test "an entry serves every word that matches it, whatever its case or sign" with scenarios {
  said = "the united states paid us five dollars for five days"
  expected = """
    score 39
    The 0-400 US 500-1400 paid 1500-1900 us 2000-2400 5 2500-3400 for 3500-3900 5~ 4000-4500
    days 4500-4900
    skipped line 1 4400-4500 5/
    """
  list = "US = united states\n$5 = five dollars\n"
  text = "The US paid us $5 for 5 days.\n"
  check_recording(text, said, expected, "--min-passage 1 --spoken list", list)
}

test "a skipped long number gets several shares of the pause" with scenarios {
  text = "In 1984 we had\n21 red hens, 365 eggs\nand a very old cat.\n"
  said = "in nineteen eighty nineteen eighty four we had twenty and a very old cat"
  expected = """
    score 38
    In 0-400 1984 1500-2900 we 3000-3400 had 3500-3900 21~ 4000-4412 red~ 4412-4425 hens~ 4425-4437
    365~ 4437-4487 eggs~ 4487-4500 and 4500-4900 a 5000-5400 very 5500-5900 old 6000-6400
    cat 6500-6900
    skipped line 2 4400-4500 21 red hens 365 eggs/
    """
  check_recording(text, said, expected, "--numbers")
}

test "a passage gives the words as they're written" with scenarios {
  text = "Dr Owl said it was OK to eat 2 pies.\n"
  said = "doctor owl said it was TV to eat two pies"
  expected = """
    score 26
    Dr 0-400 Owl 500-900 said 1000-1400 it 1500-1900 was 2000-2400 OK~ 2500-2900 to 3000-3400
    eat 3500-3900 2~ 4000-4400 pies 4500-4900
    misheard line 1 2400-4500 OK to eat 2/TV to eat two
    """
  check_recording(
    text,
    said,
    expected,
    "--min-passage 1 --spoken list",
    "Dr = doctor\nOK = o k\nTV = t v\n",
  )
}

test "a number that's read with another word in it is estimated" with scenarios {
  text = "We saw 105 geese fly by\nand 342 ducks.\n"
  said = "we saw one hundred and five geese fly by and three hundred fifty two ducks"
  expected = """
    score 45
    We 0-400 saw 500-900 105~ 1000-2900 geese 3000-3400 fly 3500-3900 by 4000-4400 and 4500-4900
    342~ 5000-6900 ducks 7000-7400
    extra line 1 1900-2500 105/and
    misheard line 2 5900-6500 342/fifty
    """
  check_recording(text, said, expected, "--numbers --min-passage 1")
}

test "a number that's only part of the one that was heard is estimated" with scenarios {
  text = "He had 20 sheep and 5 cows and twenty-five hens and 30 pigs.\n"
  said = "he had 25 sheep and 45 cows and 25 hens and thirty two pigs"
  expected = """
    score 41
    He 0-400 had 500-900 20~ 1000-1200 sheep 1500-1900 and 2000-2400 5~ 2700-2900 cows 3000-3400
    and 3500-3900 twenty 4000-4200 five 4200-4400 hens 4500-4900 and 5000-5400 30 5500-5900
    pigs 6500-6900
    """
  check_recording(text, said, expected, "--numbers --min-passage 5")
}

test "a word that's only part of a heard word's listed form is estimated" with scenarios {
  expected = """
    score 6
    A 0-400 good~ 500-700 twenty~ 1500-1700 sheep 2000-2400
    """
  check_recording(
    "A good twenty sheep.\n",
    "a goodnight um 25 sheep",
    expected,
    "--numbers --spoken list --min-passage 9",
    "goodnight = good night\n",
  )
}

test "a heard word that all matches marks nothing, even around a skipped word" with scenarios {
  expected = """
    score 11
    one 0-133 hundred 133-266 and~ 266-266 five 266-400 geese 500-900
    """
  check_recording("one hundred and five geese\n", "105 geese", expected, "--numbers")
}

test "only the last --spoken counts" with scenarios {
  stdout = """
    \{"score":14,
    "words":[
    \{"text":"Dr","offset":0,"start_ms":0,"end_ms":400,"estimated":true},
    \{"text":"Owl","offset":4,"start_ms":500,"end_ms":900,"estimated":false},
    \{"text":"met","offset":8,"start_ms":1000,"end_ms":1400,"estimated":false},
    \{"text":"Mr","offset":12,"start_ms":1500,"end_ms":1900,"estimated":false},
    \{"text":"Fox","offset":16,"start_ms":2000,"end_ms":2400,"estimated":false}
    ],
    "passages":[
    ]}

    """
  with_tool(() => {
    write_file("book", "Dr. Owl met Mr. Fox.\n")
    write_file("heard", "0.0 0.4 doctor\n0.5 0.9 owl\n1.0 1.4 met\n1.5 1.9 mister\n2.0 2.4 fox\n")
    write_file("first", "Dr. = doctor\n")
    write_file("last", "Mr. = mister\n")
    expect run_command("--spoken first --spoken last book heard") == CommandResult { stdout }
  })
}

test "an empty list changes nothing, and an unreadable one exits with 2" with scenarios {
  with_tool(() => {
    write_file("empty", "")
    expect run_command("--spoken empty book heard") == run_command("book heard")
    write_file("latin1", [u8('Z'), 'o', 0xeb, '=', 'z'])
    expect run_command("--spoken latin1 book heard")
      == CommandResult { exit_code: 2, stderr: "readalong: \"latin1\": it isn't UTF-8 text\n" }
    expect run_command("--spoken x book heard")
      == CommandResult { exit_code: 2, stderr: "readalong: \"x\": no such file or folder\n" }
  })
}

test "a bad list exits with 1, and prints no report" with scenarios {
  with_tool(() => {
    write_file("list", "St. = saint\n\nst = street\n")
    repeated = "line 3 of the spoken list \"list\": the word before the = has an entry already"
    expect run_command("--spoken list book heard")
      == CommandResult { exit_code: 1, stderr: "readalong: {repeated}\n" }

    write_file("list", "Mr = mister\nR2 = r 2\n")
    chained = "line 2 of the spoken list \"list\": a word after the = has a spoken form of its own"
    expect run_command("--numbers --spoken list book heard")
      == CommandResult { exit_code: 1, stderr: "readalong: {chained}\n" }
    expect run_command("--spoken list book heard").exit_code == 0
  })
}

test "a list with a comment exits with 1, and prints no report" with scenarios {
  stderr = "of the spoken list \"list\": a list can't have a comment, or any # or //\n"
  with_tool(() => {
    write_file("book", "In 1250 he left.\n")
    write_file("heard", "0.0 0.4 in\n0.5 0.9 twelve\n1.0 1.4 fifty\n1.5 1.9 he\n2.0 2.4 left\n")
    write_file("list", "# 1250 = one thousand two hundred fifty\n")
    expect run_command("--numbers --spoken list book heard")
      == CommandResult { exit_code: 1, stderr: "readalong: line 1 {stderr}" }

    write_file("book", "Mr. Fox met Dr. Owl.\n")
    write_file("heard", "0.0 0.4 mister\n0.5 0.9 fox\n1.0 1.4 met\n1.5 1.9 doctor\n2.0 2.4 owl\n")
    write_file("list", "Dr. = doctor\nMr. = mister {each("//", "#")} the title\n")
    expect run_command("--spoken list book heard")
      == CommandResult { exit_code: 1, stderr: "readalong: line 2 {stderr}" }
  })
}
