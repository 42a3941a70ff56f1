// readalong [OPTIONS] BOOK TRANSCRIPT
//
// Reads the two files, and prints the report. No other module does any input or output.
import cli
import cores
import io
import system
import ./report
import ./transcript
import ./words

type Count = Int where it >= 1

// Aligns a book with a timed transcript of its narration, and prints word timings and passages
// to check, as JSON.
data Options {
  book: cli.File,          // the book, as UTF-8 text
  transcript: cli.File,    // lines of START END WORD, with times in seconds
  threads: Count?,         // use at most N threads (default: one for each core)
  min_passage: Count = 3,  // list the passages that have at least N unmatched words
}

Options is cli.Cli {
  book as "BOOK"
  transcript as "TRANSCRIPT"
  threads as "-j --threads N"
  min_passage as "--min-passage N"
}

// The ways that a run can fail. Each one holds the message for the user.
type Failure = bad_transcript(Text) | read_failed(Text) | write_failed(Text)

fn read_text(file: cli.File) -> Text {
  io.read_text(file.path()) catch e { fail Failure.read_failed("{e}") }
}

fn run(options: Options) {
  book_text = read_text(options.book)
  transcript_text = read_text(options.transcript)
  narration = transcript.parse(transcript_text) catch e {
    fail Failure.bad_transcript("line {e.line} of the transcript: {e.problem.message}")
  }

  threads = options.threads else cores.count()
  cores.at_most(threads)
  result = report.build(words.split(book_text), narration, threads, options.min_passage)
  io.with_stdout(add => result.write(add)) catch e {
    fail Failure.write_failed("the output is incomplete: {e.text()}")
  }
}

// Prints the message on standard error, with any control characters escaped, and returns the code.
fn report_error(exit_code: u8, message: Str) -> u8 {
  io.report(exit_code, "readalong: {system.unquoted_line(message)}")
}

fn main() -> u8 {
  options = cli.read<Options>("readalong") catch e { return cli.report(e) }
  run(options) catch failure {
    return match failure {
      :bad_transcript(message) => report_error(1, message)
      :read_failed(message) => report_error(2, message)
      :write_failed(message) => report_error(3, message)
    }
  }

  0
}
