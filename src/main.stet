// cardcheck [OPTIONS] FILE...
//
// Reads debate case files that were exported as HTML, and prints a report for the coach.
import cli
import glue
import io
import printf
import system
import ./cards { Card }
import ./document
import ./formats { Format, Limits, Override }
import ./html_reader { Unreadable }
import ./ignoring { sift }
import ./phrases { Phrase }
import ./review
import ./script
import ./speeches
import ./timing { Pace, Paces }

// Prints a reading script, timing and cards to review, from debate cases exported as HTML.
data Options {
  files: Files,
  wpm: Pace = 200,           // how many words a speaker reads in a minute
  pace: List<(Text, Pace)>,  // the same, for one speaker
  format: List<Format>,      // whose time limits apply, policy's by default
  limit: List<Override>,     // another limit, for one speech
  ignore: List<Phrase>,      // a word or phrase that may be skipped with no flag, except a negation
  only: Part?,               // print just one part of the report
}

type Files = List<cli.File> where it.size > 0
pub type Part = script | timing | speeches | review

Options is cli.Cli {
  files as "FILE",
  wpm as "--wpm N",
  pace as "--pace SPEAKER=N",
  format as "--format NAME",
  limit as "--limit SPEECH=M:SS",
  ignore as "--ignore TEXT",
  only as "--only PART"
}

// Each case holds the message for the user.
type Failure = bad_input(Text) | write_failed(Text)

fn print_message(message: Str) { Log.line("cardcheck: {system.unquoted_line(message)}") }

fn read_cards(file: cli.File) -> List<Card> {
  // The cards are those of the file's own contents, and a file that gives none is refused.
  claim if succeeds {
    result.size > 0 and any io.read(path, _) returned contents {
      path == file.path() and any document.parse(given) returned parsed {
        given == contents and any cards.find_cards(_, paragraphs) returned found {
          paragraphs == parsed.paragraphs and result == found
        }
      }
    }
  }

  name = printf.replace_control_chars(file.text())
  contents = io.read(file.path()) catch e { fail Failure.bad_input(e.unquoted()) }
  parsed = document.parse(contents) catch e {
    fail Failure.bad_input(match e {
      Unreadable(problem) => "{name}: {problem.reason}"
      glue.LibraryError(problem) => "{name}: its HTML can't be parsed ({problem.message})"
    })
  }

  for style in parsed.unsupported_styles {
    print_message("{name}: highlighting may be wrong, since this CSS isn't applied: {style}")
  }

  found = cards.find_cards(name, parsed.paragraphs)
  if found.is_empty() {
    fail Failure.bad_input("{name}: it has no claims or highlighted text")
  }

  found
}

// A misspelled name would otherwise leave its speaker at the usual pace, unnoticed.
fn checked_paces(options: Options, all_cards: [Card]) -> Paces {
  for (name, _) in options.pace {
    if not all_cards.any(card => timing.is_same_speaker(card.speaker, name)) {
      fail Failure.bad_input("--pace: no speaker is named {name}")
    }
  }

  Paces { usual: options.wpm, by_speaker: options.pace }
}

fn warn_of_negations(ignored: [Phrase]) {
  for phrase in ignored {
    if phrase.has_negation() {
      print_message("--ignore {phrase}: a skipped negation is always flagged")
    }
  }
}

// `format` is a list because cli would only check the last value of any other option.
fn Options.limits(self) -> Limits {
  Limits { format: @format.last() else :policy, overrides: @limit }
}

fn read_files(files: [cli.File]) -> List<Card> {
  // It has the cards of every file, in order, and fails if any can't be read.
  claim before read_cards(file) { file == files[read_cards.calls.size] }
  claim if succeeds {
    read_cards never failed and read_cards.calls.size == files.size
  }

  claim if succeeds {
    result == read_cards.calls.flat_map(call => call.result else [])
  }

  files.flat_map(file => read_cards(file))
}

fn is_printed(part: Part, only: Part?, all_cards: [Card]) -> Bool {
  if only is some(chosen) { return part == chosen }

  part != :speeches or all_cards.any(card => card.speech is not none)
}

fn report(all_cards: [Card], paces: Paces, limits: Limits, ignored: [Phrase], only: Part?) -> Text {
  // The script, the timing and the speeches don't depend on what's ignored.
  claim if only is none | some(:script) { result.bytes.starts_with(script.script_of(all_cards)) }
  claim if only is none | some(:timing) {
    result.contains(timing.write(timing.time_speakers(all_cards, paces)))
  }

  claim if only == :speeches
      or (only is none and any card in all_cards { card.speech is not none }) {
    result.contains(speeches.write(speeches.time_speeches(all_cards, paces, limits), all_cards))
  }

  claim if only is none | some(:review) {
    every index, card in all_cards {
      review.lists_findings(result, index, card, sift(card, ignored).shown)
    }
  }

  parts = Part.all.filter(part => is_printed(part, only, all_cards))
  texts = parts.map(part => match part {
    :script => script.write(all_cards)
    :timing => timing.write(timing.time_speakers(all_cards, paces))
    :speeches => speeches.write(speeches.time_speeches(all_cards, paces, limits), all_cards)
    :review => review.write(all_cards, ignored)
  })

  texts.join("\n")
}

fn run(options: Options) {
  // Nothing is printed until every file has been read, so a report never leaves one out.
  claim before io.with_stdout(_) { read_files(options.files) returned _ }
  claim never uses Stdout except [io.with_stdout]

  // What's printed is the report on all of those cards.
  claim if succeeds {
    any read_files(_) returned all_cards {
      io.printed()
        == report(
          all_cards,
          Paces { usual: options.wpm, by_speaker: options.pace },
          options.limits(),
          options.ignore,
          options.only,
        ).bytes
    }
  }

  warn_of_negations(options.ignore)
  all_cards = read_files(options.files)
  text = report(
    all_cards,
    checked_paces(options, all_cards),
    options.limits(),
    options.ignore,
    options.only,
  )
  io.with_stdout(add => add(text)) catch e {
    fail Failure.write_failed("the output is incomplete: {e.text()}")
  }
}

fn report_error(exit_code: u8, message: Str) -> u8 {
  print_message(message)
  exit_code
}

fn main() -> u8 {
  // If there's no complete report, the user is told, and the exit code says so.
  claim if run failed _ { result != 0 }
  claim after run(_) failed _ { print_message called }

  options = cli.read<Options>("cardcheck") catch e { return cli.report(e) }
  run(options) catch failure {
    return match failure {
      :bad_input(message) => report_error(2, message)
      :write_failed(message) => report_error(3, message)
    }
  }

  0
}
