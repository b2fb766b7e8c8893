// A footnote's raised letters don't hide a word that they touch or stand inside.
import server/scenarios
import ./main { expect_report }
import ./sample_sentence { reasons_for }

test "a footnote's letter doesn't hide a negation" with scenarios {
  html = """
    <h4>Trade is good</h4>
    <p>Li 19</p>
    <p><mark>Aid does</mark> not<sup>iv</sup> <mark>work</mark>. <mark>It grew in the 21<sup>st</sup> century</mark>.</p>
    """

  expected = """
    READING SCRIPT

    == case.html ==

    1. Trade is good
       Li 19
       > Aid does work It grew in the 21st century

    TIMING

    Speaker    Cards  Words  Words/min  Time
    case.html      1     14        200  0:05

    CARDS TO REVIEW: 1 of 1

    1. Trade is good (case.html)
       - Skips the negation "not".
         Source: Aid does notiv work.
         Read:   Aid does work

    """

  expect_report("case.html", html, expected)
}

pub table Footnote | html: Str {
  absent           | ""
  roman            | "<sup>iv</sup>"
  linked           | "<sup><a style='vertical-align:baseline'>é</a></sup>"
  styled           | "<span style='VERTICAL-ALIGN: super'>b</span>"
  by_class         | "<span class=note>c</span>"
  several          | "<sup>a,b</sup>"
  read             | "<sup><mark>d</mark></sup>"
}

pub table Cut | html: Str               | reason: Str {
  negation    | "not"                   | `Skips the negation "not".`
  contracted  | "<mark>does</mark>n’t"  | `Skips the negation "doesn’t".`
  hyphenated  | "nev- er"               | `Skips the negation "nev- er".`
  condition   | "unless"                | `Skips the condition "unless".`
  hedge       | "might"                 | `Skips the hedge "might".`
  prefix      | "un<mark>safe</mark>"   | `Skips the negative part of "unsafe".`
  suffix      | "<mark>harm</mark>less" | `Skips the negative part of "harmless".`
  shortened   | "k<mark>no</mark>w"     | `Makes a negation out of "know".`
  fair        | "<mark>not</mark>"      | ""
  similar     | "notable"               | ""
  month       | "May"                   | ""
}

test "a word has the same flag whatever footnotes touch it" (
  cuts: List<(Footnote, Cut, Footnote)>,
) {
  html = cuts.map(((before, cut, after)) => "{before.html}{cut.html}{after.html}").join(" ")
  expected = cuts.map(each => each.1.reason).filter(reason => reason != "")
  expect reasons_for(html).replace(". ", ".\n").lines().sorted() == expected.sorted()
}

test "a footnote doesn't hide a word that it parts, or joins to another" {
  cut = each(Cut.negation, :contracted, :hyphenated, :prefix, :suffix)
  expect reasons_for("it<sup>a</sup>{cut.html}<sup>b</sup>so") == cut.reason
  expect reasons_for("nev<sup>a</sup>er") == Cut.negation.reason.replace("not", "never")
}

test "raised letters can still spell a listed word, and no other letters count as raised" {
  (html, word) = each(
    ("<sup>not</sup>", "not"),
    ("n<sup>o</sup>", "no"),
    ("<mark>can</mark><sup>not</sup>", "cannot"),
    ("can<sup>ʼ</sup>t", "canʼt"),
  )
  expect reasons_for(html) == "Skips the negation \"{word}\"."
  expect reasons_for(
    "<sup>note</sup> not<sub>e</sub> not<i class=note style='vertical-align:top'>e</i>"
  ) == ""
}
