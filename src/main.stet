// cardcheck [OPTIONS] FILE...
//
// Reads debate case files that were exported as HTML, and prints a report for the coach.
import cli
import glue
import io
import printf
import system
import ./cards { Card }
import ./document
import ./html_reader { Unreadable }
import ./review
import ./script
import ./timing { Pace, Paces }

// Prints a reading script, timing and cards to review, from debate cases exported as HTML.
data Options {
  files: Files,
  wpm: Pace = 200,           // how many words a speaker reads in a minute
  pace: List<(Text, Pace)>,  // the same, for one speaker
  only: Part?,               // print just one part of the report
}

type Files = List<cli.File> where it.size > 0
type Part = script | timing | review

Options is cli.Cli {
  files as "FILE", wpm as "--wpm N", pace as "--pace SPEAKER=N", only as "--only PART"
}

// Each case holds the message for the user.
type Failure = bad_input(Text) | write_failed(Text)

fn print_message(message: Str) { Log.line("cardcheck: {system.unquoted_line(message)}") }

fn read_cards(file: cli.File) -> List<Card> {
  name = printf.replace_control_chars(file.text())
  contents = io.read(file.path()) catch e { fail Failure.bad_input(e.unquoted()) }
  parsed = document.parse(contents) catch e {
    fail Failure.bad_input(match e {
      Unreadable(problem) => "{name}: {problem.reason}"
      glue.LibraryError(problem) => "{name}: its HTML can't be parsed ({problem.message})"
    })
  }

  for style in parsed.unsupported_styles {
    print_message("{name}: highlighting may be wrong, since this CSS isn't applied: {style}")
  }

  found = cards.find_cards(name, parsed.paragraphs)
  if found.is_empty() {
    fail Failure.bad_input("{name}: it has no claims or highlighted text")
  }

  found
}

// A misspelled name would otherwise leave its speaker at the usual pace, unnoticed.
fn checked_paces(options: Options, all_cards: [Card]) -> Paces {
  for (name, _) in options.pace {
    if not all_cards.any(card => timing.is_same_speaker(card.speaker, name)) {
      fail Failure.bad_input("--pace: no speaker is named {name}")
    }
  }

  Paces { usual: options.wpm, by_speaker: options.pace }
}

fn run(options: Options) {
  // Nothing is printed until every file has been read, so a report never leaves one out.
  all_cards = options.files.flat_map(file => read_cards(file))
  paces = checked_paces(options, all_cards)
  parts = Part.all.filter(part => options.only is none or options.only == part)
  texts = parts.map(part => match part {
    :script => script.write(all_cards)
    :timing => timing.write(timing.time_speakers(all_cards, paces))
    :review => review.write(all_cards)
  })

  io.with_stdout(add => add(texts.join("\n"))) catch e {
    fail Failure.write_failed("the output is incomplete: {e.text()}")
  }
}

fn report_error(exit_code: u8, message: Str) -> u8 {
  print_message(message)
  exit_code
}

fn main() -> u8 {
  options = cli.read<Options>("cardcheck") catch e { return cli.report(e) }
  run(options) catch failure {
    return match failure {
      :bad_input(message) => report_error(2, message)
      :write_failed(message) => report_error(3, message)
    }
  }

  0
}
