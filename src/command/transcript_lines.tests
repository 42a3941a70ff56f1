// What's heard in a transcript's lines, and the lines that are refused.
import server/scenarios { CommandResult, run_command, write_file }
import ../main { check_lines, sample_heard, with_tool }

test "both files may have a byte-order mark and CR LF, and lines may overlap" with scenarios {
  text = "\u{feff}“Don’t, Zoë!”\r\nSTRASSE ice-cream 小猫\r\n"
  lines = "\u{feff}0 0.7 dont\r\n0.5 0.9 ZOË\r\n\r\n1\t1.4\tstraße\r\n1.5 2.1 ice cream\r\n"
    + "2.2 2.3 小\r\n2.2 2.6 猫\r\n"
  expected = """
    score 28
    Don’t 0-500 Zoë 500-900 STRASSE 1000-1400 ice 1500-1800 cream 1800-2100 小 2200-2200
    猫 2200-2600
    """
  check_lines(text, lines, expected)
}

test "a <sil> after each word isn't speech" with scenarios {
  lines = """
    0.0 0.4 pip
    0.4 0.5 <sil>
    0.5 0.9 heard
    0.9 1.0 <sil>
    1.0 1.4 music
    1.4 1.5 <sil>
    1.5 1.9 and
    1.9 2.0 <sil>
    2.0 2.4 ran
    2.4 2.5 <sil>
    2.5 2.9 home
    2.9 3.0 <sil>
    """
  expected = """
    score 24
    Pip 0-400 heard 500-900 music 1000-1400 and 1500-1900 ran 2000-2400 home 2500-2900
    """
  check_lines("Pip heard music and ran home.\n", lines, expected)
}

test "a tag counts as a space, unless it's unk or is in the book" with scenarios {
  lines = """
    0 0.8 she loved
    1 3 [music]
    3 3.4 <breath>then [door slams]
    3.5 3.9 <UNK>
    4 5.2 ran[noise]far <away
    """
  expected = """
    score 17
    She 0-400 loved 400-800 music~ 800-3000 Then 3000-3400 Pip~ 3500-3900 ran 4000-4400
    far 4400-4800 away 4800-5200
    misheard line 1 800-4000 music Then Pip/then UNK
    """
  check_lines("She loved music. [Then] Pip ran far away.\n", lines, expected, "--min-passage 1")
}

test "a line with no word may end before it starts" with scenarios {
  lines = "5 4 ♪\n6 7 hello\n6.5 2 [applause]\n7.5 8 there\n"
  check_lines("Hello there\n", lines, "score 8 Hello 6000-7000 there 7500-8000", "")
}

test "other lines that end in a number are speech" with scenarios {
  lines = """
    0 0.9 it weighs 0.5
    1 1.8 or 1.5
    2 2.8 and 1
    3 3.4 more
    """
  expected = """
    score 32
    It 0-300 weighs 300-600 0.5 600-900 or 1000-1400 1.5 1400-1800 and 2000-2400 1 2400-2800
    more 3000-3400
    """
  check_lines("It weighs 0.5 or 1.5 and 1 more.\n", lines, expected)
}

test "a column of confidences exits with 1, and prints no report" with scenarios {
  with_tool(() => {
    write_file("book", "The dog ran off.\n")
    write_file("bad", "0 0.4 the\n0.5 0.9 dog\t0.98\n1 1.4 ran 1.00\n1.5 1.9 off 0.87\n")
    ran = run_command("book bad")
    expect ran.exit_code == 1 and ran.stdout == ""
    expect ran.stderr.contains("line 2 of the transcript") and ran.stderr.contains("confidence")
  })
}

test "a bad transcript exits with 1, and prints no report" with scenarios {
  with_tool(() => {
    write_file("bad", "5 6 the\n0 1 cat\n")
    stderr = "readalong: line 2 of the transcript: the word starts before the one above it does\n"
    expect run_command("book bad") == CommandResult { exit_code: 1, stderr }
  })
}

test "chapters whose clocks each start at zero are refused" with scenarios {
  with_tool(() => {
    write_file("book", "One fox.\nTwo owls.\n")
    write_file("heard", "0.0 0.4 one\n0.5 0.9 fox\n\n0.0 0.4 two\n0.5 0.9 owls\n")
    stderr = "readalong: line 4 of the transcript: the word starts before the one above it does\n"
    expect run_command("book heard") == CommandResult { exit_code: 1, stderr }
  })
}

test "a transcript whose lines end with CR alone is refused" with scenarios {
  with_tool(() => {
    write_file("bad", sample_heard.replace("\n", "\r"))
    stderr = "readalong: line 1 of the transcript: a line must end with LF or CR LF\n"
    expect run_command("book bad") == CommandResult { exit_code: 1, stderr }
  })
}
