import ./glyphs { line_break }
import ./notation { marked, starred }

table Word  | text: Str {
  plain     | "prices"
  capital   | "Congress"
  stop      | "rose."
  opener    | "(see"
  closer    | "below)"
  quote     | "“We"
  line      | "and\n"
  negation  | "not"
  last_word | "Never."
  hedge     | "might"
}

fn with_spaces(words: [(Word, Bool)]) -> Text {
  words.map(((word, is_highlighted)) => marked(word.text, is_highlighted)).join(" ")
}

fn positions_of(findings: [Finding]) -> List<Int> {
  findings.flat_map(finding => finding.flags.map(flag => finding.start + flag.at))
}

// The proof stops at the passage's opening, so this covers the rest.
test "a card that runs on has each flag of its parts and of its whole text, once" (
  first_line: List<(Word, Bool)>,
  rest: List<(Word, Bool)>,
) {
  citation = starred("*in 2019* {with_spaces(first_line)}")
  passage = starred("the {with_spaces(rest)}")
  card = Card { citation, passage }
  expect may_run_on(card)

  expected = positions_of(check(citation))
    + positions_of(check(passage)).map(at => citation.size + 1 + at)
    + positions_of(check(citation + [line_break] + passage))

  expect positions_of(check_card(card)).sorted() == Set.of(expected).keys().sorted()
}

test "a sentence that's only read from after unread ones still joins the citation's" {
  card = Card {
    citation: starred("*In 2019 the ban will* come"),
    passage: starred("soon. It will not work. Taxes *cut smog*. They might *pay*."),
  }

  expect check_card(card).flat_map(finding => finding.flags.map(flag => flag.risk))
    == [:passed_negation, :hedge]
}
