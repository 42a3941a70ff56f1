// These tests run the real main on a simulated machine, and check its output and its exit codes.
// Those in command/ do the same for one subject each, with the helpers here.
import random
import server/scenarios { CommandResult, run_command, start_command, write_file }
import ./plain_report
import ./printed
import ./samples

const sample_book = "“The big cat sat,”\nsaid Zoë."
pub const sample_heard = "0.1 0.3 the\n0.5 0.9 cat\n0.9 1.2 sat\n1.5 1.8 sad\n1.8 2.4 zoë\n"

// Runs a scene on a machine that has those two texts, as the files `book` and `heard`.
pub fn with_tool(scene: fn()) {
  scenarios.run(
    main,
    autostart: false,
    files: [("book", sample_book), ("heard", sample_heard)],
    scene,
  )
}

// Aligns a recording that has a word every 500 ms.
pub fn check_recording(
  book_text: Str,
  said: Str,
  expected: Str,
  options: Str = "",
  list: Str = "",
) {
  var lines = ""
  for i, word in said.words().list() {
    lines.add("{F64(i) / 2.0} {(F64(i) / 2.0 + 0.4).to_fixed(1)} {word}\n")
  }

  check_lines(book_text, lines, expected, options, list)
}

// Aligns a transcript's lines. The report is given in short, with a ~ after each estimated word.
pub fn check_lines(book_text: Str, lines: Str, expected: Str, options: Str = "", list: Str = "") {
  with_tool(() => {
    write_file("list", list)
    write_file("book", book_text)
    write_file("heard", lines)
    ran = run_command("{options} book heard")
    expect ran.exit_code == 0
    decoded = printed.decode(ran.stdout)
    var short = "score {decoded.score}"
    for word in decoded.words {
      expect book_text[word.offset..].starts_with(word.text)
      short.add(" {word.text}{if word.estimated { "~" } else { "" }} {word.start_ms}-{word.end_ms}")
    }

    for found in decoded.passages {
      covered = decoded.words[found.first_word..][..found.word_count]
      expect covered.map(word => word.text).join(" ") == found.book
      short.add(
        " {found.kind} line {found.line} {found.start_ms}-{found.end_ms} {found.book}/{found.heard}"
      )
    }

    expect short == expected.replace("\n", " ")
  })
}

test "it prints each word's times" with scenarios {
  expected = """
    \{"score":9,
    "words":[
    \{"text":"The","offset":3,"start_ms":100,"end_ms":300,"estimated":false},
    \{"text":"big","offset":7,"start_ms":300,"end_ms":500,"estimated":true},
    \{"text":"cat","offset":11,"start_ms":500,"end_ms":900,"estimated":false},
    \{"text":"sat","offset":15,"start_ms":900,"end_ms":1200,"estimated":false},
    \{"text":"said","offset":23,"start_ms":1500,"end_ms":1800,"estimated":true},
    \{"text":"Zoë","offset":28,"start_ms":1800,"end_ms":2400,"estimated":false}
    ],
    "passages":[
    ]}

    """
  with_tool(() => {
    expect run_command("book heard") == CommandResult { stdout: expected }
    expect run_command("--threads 3 book heard") == CommandResult { stdout: expected }
  })
}

test "--min-passage lists smaller passages" with scenarios {
  with_tool(() => {
    expect run_command("--min-passage 2 book heard").stdout.contains(
      `{"kind":"misheard","line":1,"first_word":1,"word_count":4,"start_ms":300,"end_ms":1800,`
        + `"book":"big cat sat said","heard":"cat sat sad"}`
    )
  })
}

const demo_book: [u8] = embed "../demo/book.txt"
const demo_transcript: [u8] = embed "../demo/transcript.txt"
const demo_report: [u8] = embed "../demo/report.json"

test "the demo has a passage of each kind" with scenarios {
  with_tool(() => {
    write_file("book", demo_book)
    write_file("heard", demo_transcript)
    expect run_command("book heard") == CommandResult { stdout: demo_report.utf8_lossy() }
  })
}

test "empty files give an empty report" with scenarios {
  with_tool(() => {
    write_file("empty", "")
    expect run_command("empty empty").stdout
      == "\{\"score\":0,\n\"words\":[\n],\n\"passages\":[\n]}\n"
  })
}

test "an unreadable file or a wrong option exits with 2" with scenarios {
  with_tool(() => {
    expect run_command("x heard")
      == CommandResult { exit_code: 2, stderr: "readalong: \"x\": no such file or folder\n" }
    write_file("latin1", [u8('Z'), 'o', 0xeb])
    expect run_command("latin1 heard").exit_code == 2
    expect run_command("book").exit_code == 2
    expect run_command("--threads 0 book heard").exit_code == 2
  })
}

test "a reader that goes away ends the tool with 141" with scenarios {
  with_tool(() => {
    process = start_command("book heard")
    process.close_output()
    expect process.wait_for_exit(1m) == 141
  })
}

test "it prints what the plain version does" (seed: u64) with scenarios {
  set_time_limit(120s)
  var rng = random.new(seed)
  inputs = samples.inputs(edit rng, size_limit: 60)
  stdout = plain_report.report(inputs)
  with_tool(() => {
    write_file("book", inputs.book)
    write_file("heard", inputs.heard)
    expect run_command("--min-passage 1 book heard") == CommandResult { stdout }
  })
}
