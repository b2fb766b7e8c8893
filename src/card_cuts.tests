import server/scenarios
import ./glyphs { line_break }
import ./main { expect_report }
import ./notation { marked, starred }
import ./review { complete_card }

test "a passage's first line that's taken for a citation still has its cuts flagged"
    with scenarios {
  html = """
    <h4>Prices rose</h4>
    <p><mark>In 2019 prices did</mark> not <mark>rise</mark>.</p>
    <p><mark>Wages rose</mark> too.</p>
    """

  expected = """
    READING SCRIPT

    == case.html ==

    1. Prices rose
       In 2019 prices did not rise.
       > Wages rose

    TIMING

    Speaker    Cards  Words  Words/min  Time
    case.html      1      9        200  0:03

    CARDS TO REVIEW: 1 of 1

    1. Prices rose (case.html)
       - Skips the negation "not".
         Source: In 2019 prices did not rise.
         Read:   In 2019 prices did rise

    """

  expect_report("case.html", html, expected)
}

test "a negation is flagged even in a passage that looks like a citation" {
  card = Card { ..complete_card, citation: starred("*China* will not act by *2030*.") }
  expect review.write([card]).contains("Skips the negation \"not\".")
}

table Word  | text: Str {
  plain     | "prices"
  capital   | "Congress"
  stop      | "rose."
  opener    | "(see"
  closer    | "below)"
  quote     | "“We"
  line      | "and\n"
  negation  | "not"
  last_word | "Never."
  hedge     | "might"
}

fn with_spaces(words: [(Word, Bool)]) -> Text {
  words.map(((word, is_highlighted)) => marked(word.text, is_highlighted)).join(" ")
}

fn positions_of(findings: [Finding]) -> List<Int> {
  findings.flat_map(finding => finding.flags.map(flag => finding.start + flag.at))
}

// The proof stops at the passage's opening, so this covers the rest.
test "a card that runs on has each flag of its parts and of its whole text, once" (
  first_line: List<(Word, Bool)>,
  rest: List<(Word, Bool)>,
) {
  citation = starred("*in 2019* {with_spaces(first_line)}")
  passage = starred("the {with_spaces(rest)}")
  card = Card { citation, passage }
  expect may_run_on(card)

  expected = positions_of(check(citation))
    + positions_of(check(passage)).map(at => citation.size + 1 + at)
    + positions_of(check(citation + [line_break] + passage))

  expect positions_of(check_card(card)).sorted() == Set.of(expected).keys().sorted()
}

test "a sentence that's only read from after unread ones still joins the citation's" {
  card = Card {
    citation: starred("*In 2019 the ban will* come"),
    passage: starred("soon. It will not work. Taxes *cut smog*. They might *pay*."),
  }

  expect check_card(card).flat_map(finding => finding.flags.map(flag => flag.risk))
    == [:passed_negation, :hedge]
}
