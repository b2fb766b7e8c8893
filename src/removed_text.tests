// Hidden, deleted and struck text is left out of passages, claims, citations and headings.
// views.tests checks that it hides no flag.
import server/scenarios
import ./cards { card_with, cards_in }
import ./main { Part, expect_report, report_on }
import ./notation { filled }
import ./speakers { places_in }

// The blank is for the text.
pub table Removal | html: Str {
  deleted         | "<del>___</del>"
  replaced        | "<del>___</del><ins></ins>"
  struck          | "<s>___</s>"
  hidden          | "<span hidden><mark>___</mark></span>"
  invisible       | "<i style='visibility:hidden'>___</i>"
}

table Fragment | html: Str {
  letters      | "un"
  spaced       | " not "
  space        | " "
  digits       | "20"
  comma        | ","
  line         | "<br>"
}

type Edited = List<(Fragment, Removal?)>

fn as_written(edited: Edited) -> Text {
  edited.map(((fragment, removal)) => filled(removal?.html else "___", fragment.html)).join("")
}

fn as_remaining(edited: Edited) -> Text { as_written(edited.filter(each => each.1 is none)) }

test "highlighted words that a class strikes through aren't read, and count as skipped"
    with scenarios {
  html = """
    <style>.c1\{background-color:#ffff00}.c2\{background-color:#ffff00;text-decoration:line-through}.c3\{text-decoration:none}</style>
    <h4>Aid is good</h4>
    <p>Li 19</p>
    <p><span class="c1">Aid does </span><span class="c2"><span class="c3">never</span></span><span class="c1"> work</span>.</p>
    """

  expected = """
    READING SCRIPT

    == case.html ==

    1. Aid is good
       Li 19
       > Aid does work

    TIMING

    Speaker    Cards  Words  Words/min  Time
    case.html      1      8        200  0:03

    CARDS TO REVIEW: 1 of 1

    1. Aid is good (case.html)
       - Skips the negation "never".
         Source: Aid does never work.
         Read:   Aid does work

    """

  expect_report("case.html", html, expected)
}

test "deleted words are left out of a claim and a citation, and so is a hidden card"
    with scenarios {
  html = """
    <h4>It is <del>not</del> good</h4>
    <p>Li <del>09</del><ins>19</ins> (Nature)</p>
    <p><mark>Trade stops war</mark>.</p>
    <div hidden><h4>Old card</h4>
    <p>Roy 21</p>
    <p><mark>Old words</mark></p></div>
    """

  expected = """
    READING SCRIPT

    == case.html ==

    1. It is good
       Li 19 (Nature)
       > Trade stops war

    TIMING

    Speaker    Cards  Words  Words/min  Time
    case.html      1      8        200  0:03

    CARDS TO REVIEW: 0 of 1

    """

  expect_report("case.html", html, expected)
}

test "struck words are left out of a claim, and are skipped in a passage" with scenarios {
  html = """
    <h4>Trade helps <s>mankind</s> people</h4>
    <p>Li 19</p>
    <p><mark>Trade does <s>not</s> stop war</mark>.</p>
    """

  expected = """
    READING SCRIPT

    == case.html ==

    1. Trade helps people
       Li 19
       > Trade does stop war

    TIMING

    Speaker    Cards  Words  Words/min  Time
    case.html      1      9        200  0:03

    CARDS TO REVIEW: 1 of 1

    1. Trade helps people (case.html)
       - Skips the negation "not".
         Source: Trade does not stop war.
         Read:   Trade does stop war

    """

  expect_report("case.html", html, expected)
}

test "claims and citations are printed and timed as if their removed text weren't there" (
  claim_text: Edited,
  citation: Edited,
) {
  written = "<h4>{as_written(claim_text)}</h4><p>{as_written(citation)}<p><mark>trade works"
  remaining = "<h4>{as_remaining(claim_text)}</h4><p>{as_remaining(citation)}<p><mark>trade works"
  for part in [Part.script, :timing] {
    expect report_on(written, part) == report_on(remaining, part)
  }
}

test "a claim with nothing left ends the card before it, and starts none of its own" {
  gone = each(Removal.all).html
  first = "<h4>A</h4><p>Li 19<p><mark>a</mark></p><h4>{filled(gone, "Old")}</h4>"
  hidden_card = "<p>{filled(gone, "Roy 21")}<p>{filled(gone, "<mark>b</mark>")}"
  start = "READING SCRIPT\n\n== case.html ==\n\n1. A\n   Li 19\n   > a\n"
  expect report_on("{first}{hidden_card}<h4>B", :script) == "{start}\n2. B\n"
  expect report_on("{first}<p>Roy 21<p><mark>b", :script)
    == "{start}\n2. (no claim)\n   Roy 21\n   > b\n"
}

test "a citation's removed text counts as skipped, and can leave it with no date, or with nothing" {
  gone = each(Removal.all).html
  (citation, text, flag) = each(
    ("<mark>Li 19</mark> did ___ agree", "not", `Skips the negation "not".`),
    ("Li ___", "19", "Its citation has no date."),
    ("___", "Li 19", "It has no citation."),
  )
  html = "<h4>A</h4><p>{filled(citation, filled(gone, text))}<p><mark>Trade works"
  expect report_on(html, :review).lines().filter(line => line.starts_with("   - "))
    == ["   - {flag}"]
}

test "a citation that replaces a crossed-out one is the card's citation" {
  old_lines = each(["Li 09"], ["Li 09", "(Vol. 3, No. 2)", "Its old passage."])
  gone = each(Removal.all).html
  gap = each("<p>", "<br>")
  rest =
    "{each("Li 19", "<mark>Li 19</mark>, <mark>a chemist</mark>")}{gap}(Yale){gap}<mark>Trade works"
  written = old_lines.map(line => filled(gone, line) + gap).join("")
  for part in Part.all {
    expect report_on("<h4>A</h4><p>{written}{rest}", part) == report_on("<h4>A</h4><p>{rest}", part)
  }
}

test "a passage's first line doesn't take the place of a crossed-out citation" {
  line = each("An unread opening.", "<mark>Prices rose 5 percent</mark>.")
  expect report_on("<h4>A</h4><p><s>Li 19</s><p>{line}<p><mark>b", :review)
    .ends_with("It has no citation.\n")
}

test "a crossed-out speaker or speech gives way to its replacement" with scenarios {
  html = """
    <h1><del>1AC</del> 1AR</h1>
    <h2>Speaker: <s>Ben</s> Ana</h2>
    <h4>They dropped the ban</h4>
    <h1><s>2AR</s></h1>
    <h2><del>Speaker: Ben</del></h2>
    <h4>Children gain most</h4>
    <p>Ng 22</p>
    <p><mark>Asthma rates fall by half.</mark></p>
    """

  expected = """
    READING SCRIPT

    == Ana ==

    1. They dropped the ban

    2. Children gain most
       Ng 22
       > Asthma rates fall by half.

    TIMING

    Speaker  Cards  Words  Words/min  Time
    Ana          2     14        200  0:05

    SPEECHES

    1AR (Ana, case.html): 0:05 of 5:00, 4:55 to spare
       0:02  1. They dropped the ban (4 words)
       0:05  2. Children gain most (10 words)
       There's room for 986 words.

    CARDS TO REVIEW: 0 of 2

    """

  expect_report("case.html", html, expected)
}

test "speakers and speeches are named as if their removed text weren't there" (
  before: Edited,
  after: Edited,
) {
  for name in ["1AC", "Speaker:"] {
    written = "<h1>{as_written(before)}{name}{as_written(after)}</h1><h4>A"
    remaining = "<h1>{as_remaining(before)}{name}{as_remaining(after)}</h1><h4>A"
    for part in Part.all {
      expect report_on(written, part) == report_on(remaining, part)
    }
  }
}

test "a heading with nothing left names no speaker and no speech" {
  expect places_in(["#~1AC~", "##~Speaker: Ben~", "####A"]) == ["A//"]
  expect places_in(["#Speaker: Ana", "#Speaker: ~Ben~", "####A"]) == ["A/Ana/"]

  // Nor does it decide whether speeches stand for speakers, or the size of their headings.
  expect places_in(["#~Speaker: Ben~", "#~1AC~", "##2AC", "####A"]) == ["A/2AC/2AC"]
}

test "a crossed-out speaker's heading ends a card, unless it's smaller than a claim" {
  expect cards_in(["####A", "*a*", "{each("#", "####")}~Speaker: Ben~", "*b*"])
    == [card_with("A", none, "*a*"), card_with(none, none, "*b*")]
  expect cards_in(["####A", "*a*", "#####~Speaker: Ben~", "*b*"])
    == [card_with("A", none, "*a*\n~Speaker: Ben~\n*b*")]
}

test "crossing out a speaker's heading doesn't make it set the size of a claim" {
  expect cards_in(["{each("####", "#####")}~Speaker: Ben~", "###A", "Li 19", "*a*"])
    == [card_with("A", "Li 19", "*a*")]
}
