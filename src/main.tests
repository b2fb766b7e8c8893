// These helpers run the real main, with the real Python, on a simulated machine. The tests here are
// of the command as a whole. Those of one rule are beside its module, even if they run the command.
import server/scenarios { CommandResult, run_command, start_command, write_file }
import ./notation { filled }
import ./phrases { phrase }

pub const first_file = """
  <h1>Speaker: Ana</h1>
  <h4>The ban works</h4>
  <p><b>Li 19</b>, a chemist</p>
  <p><mark>The ban will</mark> not <mark>cut smog</mark>. Costs are low.</p>
  <h4>So vote for it</h4>
  """

const second_file = """
  <h4>The ban works</h4>
  <p>Roy 21</p>
  <p>In Delhi, <span style="background:aqua">the air <b>cleared</b></span>.</p>
  """

pub fn with_tool(scene: fn()) {
  scenarios.run(
    main,
    autostart: false,
    files: [
      ("a.html", first_file),
      ("b.html", second_file),
      ("linked.html", "<link rel=stylesheet href=a.css><h4>A</h4>"),
      ("notes.html", "<p>Bring snacks</p>"),
      ("case.docx", "PK\x03\x04\0\0"),
    ],
    scene,
  )
}

// Runs the tool on some files, each a name and its HTML, and checks all that it prints.
pub fn expect_output(arguments: Str, files: [(Str, Str)], expected: Str) {
  with_tool(() => {
    for (name, html) in files { write_file("./{name}", html) }
    expect run_command(arguments) == CommandResult { stdout: expected }
  })
}

pub fn expect_report(arguments: Str, html: Str, expected: Str) {
  expect_output(arguments, [("case.html", html)], expected)
}

pub fn refusal(message: Str) -> CommandResult {
  CommandResult { exit_code: 2, stderr: "cardcheck: {message}\n" }
}

// Returns one part of a file's report, without the simulated machine. That's quicker, so it suits
// tests that try many files.
pub fn report_on(html: Str, only: Part, ignored: [Str] = []) -> Text {
  found = cards.find_cards("case.html", document.parse(html).paragraphs)
  report(found, Paces { usual: 200 }, Limits {}, ignored.map(typed => phrase(typed)), only)
}

test "the whole report is the script, the timing and the review" with scenarios {
  with_tool(() => {
    parts = ["script", "timing", "review"].map(part => run_command("--only {part} a.html").stdout)
    expect run_command("a.html") == CommandResult { stdout: parts.join("\n") }
  })
}

test "the speeches come between the timing and the review, if any card is in one" with scenarios {
  with_tool(() => {
    write_file("in.html", "<h1>1AC</h1><h4>A</h4>")
    write_file("empty.html", "<h4>A</h4><h1>1AC</h1>")
    parts = ["script", "timing", "speeches", "review"].map(
      part => run_command("--only {part} a.html in.html").stdout
    )
    expect run_command("a.html in.html") == CommandResult { stdout: parts.join("\n") }
    expect not run_command("a.html empty.html").stdout.contains("SPEECHES")
    expect run_command("--only speeches a.html empty.html")
      == CommandResult { stdout: "SPEECHES\n\nIn no speech: 3 cards, 15 words\n" }
  })
}

test "if any file can't be read, there's no report" with scenarios {
  with_tool(() => {
    expect run_command("a.html x") == refusal("x: no such file or folder")
    expect run_command("a.html notes.html")
      == refusal("notes.html: it has no claims or highlighted text")
    expect run_command("a.html case.docx")
      == refusal("case.docx: it isn't HTML, so export it as a web page first")
    expect run_command("").exit_code == 2
  })
}

test "there's no report if Python gives up on a file" with scenarios {
  with_tool(() => {
    write_file("odd.html", "<h4>A</h4><![runes[a]]>")
    outcome = run_command("a.html odd.html")
    expect outcome.exit_code == 2 and outcome.stdout == ""
    expect outcome.stderr.starts_with("cardcheck: odd.html: its HTML can't be parsed (")
  })
}

test "a file that's cut off inside a tag is refused" with scenarios {
  whole = """
    <h4>Bans work</h4>
    <p>Li 24</p>
    <p><mark>Smog fell.</mark></p>
    """

  cut_off = """
    <h4>Fares fall</h4>
    <p>Roy 23</p>
    <p><mark>Fares did</mark> <span sty
    """

  with_tool(() => {
    write_file("a.html", whole)
    write_file("cut.html", cut_off)
    expect run_command("a.html cut.html")
      == refusal("cut.html: it ends inside a tag or a comment, so it's damaged or cut off")
  })
}

test "a bad file stops the report, wherever it comes and whichever part is asked for"
    with scenarios {
  files = each("cut.html a.html", "a.html cut.html b.html", "a.html cut.html")
  only = each("", "--only script ", "--only timing ", "--only speeches ", "--only review ")
  with_tool(() => {
    write_file("cut.html", "<h4>A</h4><p>Li 19<p><mark>a</mark> <span sty")
    expect run_command(only + files)
      == refusal("cut.html: it ends inside a tag or a comment, so it's damaged or cut off")
  })
}

test "a reader that goes away ends the tool with 141" with scenarios {
  with_tool(() => {
    process = start_command("a.html")
    process.close_output()
    expect process.wait_for_exit(1m) == 141
  })
}

// The blank is for the word.
table Marking  | html: Str                              | is_highlighted: Bool {
  plain        | "___"                                  | false
  mark         | "<mark>___</mark>"                     | true
  nested       | "<span class=read><b><mark>___</mark></b></span>" | true
  white_inside | "<mark><span style='background:white'>___</span></mark>" | false
  clear_inside | "<span class=read><i style='background:none'>___</i></span>" | true
  hidden       | "<span hidden><mark>___</mark></span>" | false
}

table Speaker | heading: Str            | person: Str {
  ana         | "<h1>Speaker: Ana</h1>" | "Ana"
  ben         | "<h5>Speaker: Ben</h5>" | "Ben"
}

// It's "Ships do not sink.", with the first word read, and the last one different on each card.
data DrawnSentence { verb: Marking, negation: Marking, last: Marking }

data DrawnCard {
  new_speaker: Speaker?,
  is_citation_read: Bool,
  first: DrawnSentence,
  second: DrawnSentence?,
}

type DrawnCards = List<DrawnCard> where 1 <= it.size <= 6

test "the whole report matches a model, though every card has the same claim" (drawn: DrawnCards)
    with scenarios {
  var html = `<style>.read{background:lime}</style>`, speaker = "case.html"
  var script_text = "READING SCRIPT\n", review_text = "", flagged = 0
  var totals = Map<Text, (Int, Int)>()  // Each speaker's cards and words.
  for index, card in drawn {
    before = speaker
    if card.new_speaker is some(next) {
      html.add(next.heading)
      speaker = next.person
    }

    if index == 0 or speaker != before { script_text.add("\n== {speaker} ==\n") }

    author = if card.is_citation_read { "<mark>Li {index}</mark>" } else { "Li {index}" }
    html.add("<h4>Trade works</h4><p>{author}, a chemist<p>")
    var spoken = List<Text>(), findings = ""
    for sentence in [card.first, card.second].filter_map(each => each) {
      words = [
        ("Ships", Marking.mark),
        ("do", sentence.verb),
        ("not", sentence.negation),
        ("sink{index}", sentence.last),
      ]
      html.add(words.map(((word, marking)) => filled(marking.html, word)).join(" ") + ". ")
      read = words.filter(((_, marking)) => marking.is_highlighted).map(((word, _)) => "{word}")
      spoken += read
      if not sentence.negation.is_highlighted {
        findings.add("   - Skips the negation \"not\".\n")
        findings.add("     Source: Ships do not sink{index}.\n     Read:   {read.join(" ")}\n")
      }
    }

    title = "\n{index + 1}. Trade works"
    script_text.add("{title}\n   Li {index}, a chemist\n   > {spoken.join(" ")}\n")
    (card_count, word_count) = totals.get(speaker) else (0, 0)
    totals[speaker] = (card_count + 1, word_count + 4 + spoken.size)
    if not findings.is_empty() {
      flagged += 1
      place = if speaker == "case.html" { "case.html" } else { "{speaker}, case.html" }
      review_text.add("{title} ({place})\n{findings}")
    }
  }

  // At 7 words a minute, most times are over a minute and have to be rounded up.
  rows = totals.map((name, total) => {
    seconds = (total.1 * 60 + 6) / 7
    "{name} {total.0} {total.1} 7 {seconds / 60}:{seconds % 60 / 10}{seconds % 10}"
  })

  with_tool(() => {
    write_file("case.html", html)
    outcome = run_command("--wpm 7 case.html")
    expect outcome.exit_code == 0 and outcome.stderr == ""
    expect outcome.stdout.split_text("\nTIMING\n\n").list() is [printed_script, rest]
      and rest.split_text("\nCARDS TO REVIEW: ").list() is [table_text, printed_review]
      and printed_script == script_text
      and table_text.lines()[1..].map(row => row.words().list().join(" ")) == rows
      and printed_review == "{flagged} of {drawn.size}\n{review_text}"
  })
}
