// readalong [OPTIONS] BOOK TRANSCRIPT
//
// Reads the files, and prints the report. chunks.stet and output.stet do the input and output.
import cli
import cores
import io
import system
import ./aligned_book
import ./book { Book }
import ./chunks { Cuts }
import ./forms { Forms }
import ./highlights { MinHighlight }
import ./output
import ./report { Report }
import ./transcript { Lines, Transcript }
import ./vocabulary { Vocabulary }

type Count = Int where it >= 1

// Aligns a book with a timed transcript of its narration, and prints word timings and passages
// to check, as JSON.
data Options {
  book: cli.File,          // the book, as UTF-8 text
  transcript: cli.File,    // lines of START END WORD, with times in seconds
  threads: Count?,         // use at most N threads (default: one for each core)
  min_passage: Count = 3,  // list the passages that have at least N unmatched words
  spoken: cli.File?,       // match words by the spoken forms in FILE, such as Mr. = mister
  numbers: Bool,           // match numbers up to 999999 by how they're spoken in English
  // keep a short word lit for MS milliseconds in all, unless the next one starts sooner
  min_highlight: MinHighlight = 0,
}

Options is cli.Cli {
  book as "BOOK"
  transcript as "TRANSCRIPT"
  threads as "-j --threads N"
  min_passage as "--min-passage N"
  spoken as "--spoken FILE"
  min_highlight as "--min-highlight MS"
}

// The ways that a run can fail. Each one holds the message for the user.
type Failure = bad_line(Text) | read_failed(Text) | write_failed(Text)

// A chunk, and what's made from it, should stay in the second-level cache.
const book_cuts = Cuts { size: 1 << 15, ends: book.chunk_ends }
const transcript_cuts = Cuts { size: 1 << 17, ends: transcript.chunk_ends }

const sample_size = 1 << 16

fn read_forms(file: cli.File?, with_numbers: Bool) -> Forms {
  path = file?.path()
    else return forms.parse("", with_numbers) catch _ { panic("an empty list is fine") }
  list = io.read_text(path) catch e { fail Failure.read_failed("{e}") }
  forms.parse(list, with_numbers) catch e {
    fail Failure.bad_line("line {e.line} of the spoken list \"{path}\": {e.problem.message}")
  }
}

fn read_book(file: cli.File, known: Vocabulary) -> Book {
  claim if succeeds { result.is_numbered_from(known.names) }

  read_book_with(file, book.common_words(chunks.sample(file.path(), sample_size), known))
}

// This is apart from `read_book` for the proof's sake. The prover follows the book through the fold
// when the claim names the very vocabulary that the chunks are scanned with.
fn read_book_with(file: cli.File, common: Vocabulary) -> Book {
  claim if succeeds { result.is_numbered_from(common.names) }

  chunks.fold(
    file.path(),
    book_cuts,
    () => Book.new(common),
    (text, offset) => book.scan(text, offset, common),
    Book.add,
  ) catch e {
    fail Failure.read_failed("{e}")
  }
}

fn read_transcript(file: cli.File, vocabulary: Vocabulary) -> Transcript {
  claim if succeeds { result.is_from(vocabulary) }

  lines = chunks.fold(
    file.path(),
    transcript_cuts,
    Lines.new,
    (text, offset) => transcript.scan(text, offset, vocabulary),
    Lines.add,
  ) catch e {
    fail Failure.read_failed("{e}")
  }

  lines.finish() catch e {
    fail Failure.bad_line("line {e.line} of the transcript: {e.problem.message}")
  }
}

fn run(options: Options) {
  threads = options.threads else cores.count()
  cores.at_most(threads)
  spoken_forms = read_forms(options.spoken, options.numbers)
  written = read_book(options.book, spoken_forms.vocabulary)
  narration = read_transcript(options.transcript, written.vocabulary)
  whole = aligned_book.build(written, narration, spoken_forms, threads)
  report = Report { whole, min_passage: options.min_passage, min_highlight: options.min_highlight }
  output.print(report) catch e {
    fail Failure.write_failed("the output is incomplete: {e.text()}")
  }
}

// Prints the message on standard error, with any control characters escaped, and returns the code.
fn report_error(exit_code: u8, message: Str) -> u8 {
  io.report(exit_code, "readalong: {system.unquoted_line(message)}")
}

fn main() -> u8 {
  options = cli.read<Options>("readalong") catch e { return cli.report(e) }
  run(options) catch failure {
    return match failure {
      :bad_line(message) => report_error(1, message)
      :read_failed(message) => report_error(2, message)
      :write_failed(message) => report_error(3, message)
    }
  }

  0
}
