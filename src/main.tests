// These tests run the real main on a simulated machine.
import random
import server/scenarios { CommandResult, run_command, start_command, write_file }
import ./plain_report
import ./samples

const sample_book = "“The big cat sat,”\nsaid Zoë."
const heard = "0.1 0.3 the\n0.5 0.9 cat\n0.9 1.2 sat\n1.5 1.8 sad\n1.8 2.4 zoë\n"

fn with_tool(scene: fn()) {
  scenarios.run(main, autostart: false, files: [("book", sample_book), ("heard", heard)], scene)
}

test "it prints each word's times" with scenarios {
  expected = """
    \{"score":9,
    "words":[
    \{"text":"The","offset":3,"start_ms":100,"end_ms":300,"estimated":false},
    \{"text":"big","offset":7,"start_ms":300,"end_ms":500,"estimated":true},
    \{"text":"cat","offset":11,"start_ms":500,"end_ms":900,"estimated":false},
    \{"text":"sat","offset":15,"start_ms":900,"end_ms":1200,"estimated":false},
    \{"text":"said","offset":23,"start_ms":1500,"end_ms":1800,"estimated":true},
    \{"text":"Zoë","offset":28,"start_ms":1800,"end_ms":2400,"estimated":false}
    ],
    "passages":[
    ]}

    """
  with_tool(() => {
    expect run_command("book heard") == CommandResult { stdout: expected }
    expect run_command("--threads 3 book heard") == CommandResult { stdout: expected }
  })
}

test "--min-passage lists smaller passages" with scenarios {
  with_tool(() => {
    expect run_command("--min-passage 2 book heard").stdout.contains(
      `{"kind":"misheard","line":1,"first_word":1,"word_count":4,"start_ms":300,"end_ms":1800,`
        + `"book":"big cat sat said","heard":"cat sat sad"}`
    )
  })
}

const demo_book: [u8] = embed "../demo/book.txt"
const demo_transcript: [u8] = embed "../demo/transcript.txt"
const demo_report: [u8] = embed "../demo/report.json"

test "the demo has a passage of each kind" with scenarios {
  with_tool(() => {
    write_file("book", demo_book)
    write_file("heard", demo_transcript)
    expect run_command("book heard") == CommandResult { stdout: demo_report.utf8_lossy() }
  })
}

test "empty files give an empty report" with scenarios {
  with_tool(() => {
    write_file("empty", "")
    expect run_command("empty empty").stdout
      == "\{\"score\":0,\n\"words\":[\n],\n\"passages\":[\n]}\n"
  })
}

test "a bad transcript exits with 1, and prints no report" with scenarios {
  with_tool(() => {
    write_file("bad", "5 6 the\n0 1 cat\n")
    stderr = "readalong: line 2 of the transcript: the word starts before the one above it does\n"
    expect run_command("book bad") == CommandResult { exit_code: 1, stderr }
  })
}

test "a transcript whose lines end with CR alone is refused" with scenarios {
  with_tool(() => {
    write_file("bad", heard.replace("\n", "\r"))
    stderr = "readalong: line 1 of the transcript: a line must end with LF or CR LF\n"
    expect run_command("book bad") == CommandResult { exit_code: 1, stderr }
  })
}

test "an unreadable file or a wrong option exits with 2" with scenarios {
  with_tool(() => {
    expect run_command("x heard")
      == CommandResult { exit_code: 2, stderr: "readalong: \"x\": no such file or folder\n" }
    write_file("latin1", [u8('Z'), 'o', 0xeb])
    expect run_command("latin1 heard").exit_code == 2
    expect run_command("book").exit_code == 2
    expect run_command("--threads 0 book heard").exit_code == 2
  })
}

test "a reader that goes away ends the tool with 141" with scenarios {
  with_tool(() => {
    process = start_command("book heard")
    process.close_output()
    expect process.wait_for_exit(1m) == 141
  })
}

test "it prints what the plain version does" (seed: u64) with scenarios {
  set_time_limit(120s)
  var rng = random.new(seed)
  book_text = samples.book(rng.below(60), edit rng)
  heard_text = samples.transcript(rng.below(60), 1_000_000_000, edit rng)
  stdout = plain_report.report(book_text, heard_text, 1)
  with_tool(() => {
    write_file("book", book_text)
    write_file("heard", heard_text)
    expect run_command("--min-passage 1 book heard") == CommandResult { stdout }
  })
}
