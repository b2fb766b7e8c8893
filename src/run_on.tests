import server/scenarios
import ./cards { card_from }
import ./citations { Gap }
import ./main { expect_report }
import ./notation { marked }
import ./review { cut_lines_for, skip_count }

test "a negation is flagged in a sentence whose first line is taken for a citation" with scenarios {
  html = "<h4>Prices rose</h4><p>In 2019 prices did not<br><mark>rise</mark>.</p>"
  expected = """
    CARDS TO REVIEW: 1 of 1

    1. Prices rose (case.html)
       - Skips the negation "not".
         Source: In 2019 prices did not rise.
         Read:   rise

    """

  expect_report("--only review case.html", html, expected)
}

test "a citation's sentence doesn't go on into a passage that begins with a capital" {
  body = each(
    "Li 19, Why Not War\n\n*Trade works*.",
    "*Li 19*, a chemist\n\nNot so. *Trade works*.",
    "*Department of Energy 21*\n\nNot so. *Trade works*.",
    "*Department of Energy 21* (Annual Report)\n\n“Not so.” *Trade works*.",
    "*Roy* 23 [an economist].\n\nNot so. Today *trade works*.",
  )

  expect cut_lines_for(card_from(body)) == []
}

test "a line that only has a digit in common with a citation goes on, whatever follows it" {
  body = each(
    "*In 2019 the*\nSenate did not act. *Wages rose*.",
    "*After the crash of 2008*\n\nCongress did not act. *Wages rose*.",
    "*In 2019 prices* (in dollars)\ndid not rise. *Wages rose*.",
    "*In 2019 the ports* (all of them)\n3 times did not open. *Wages rose*.",
    "*In 2019 the ban will* come.\n\nIt won't work. Taxes *cut smog*.",
    "*In 2019 the ban will* come. It won't work.\n\nTaxes *cut smog*.",
  )

  expect cut_lines_for(card_from(body)).count(line => line.contains("the negation")) == 1
}

test "a line that's plainly half a sentence goes on, though it looks like a citation" {
  body = each(
    "*In March 2019*\n\nCongress did not act. *Wages rose*.",
    "Reports from 2019 do not show that\n\n*China grew*.",
    "In 2019 prices did not rise\n*3 percent*.",
  )

  expect skip_count(card_from(body)) == 1
}

test "a line that breaks off at a joining word goes on, whatever is read of it" {
  last = each("that", "the", "of", "by", "to", "and", "is", "not")
  first_line = each("Reports from 2019 never say {last}", "Reports from *2019* never say {last}")
  expect cut_lines_for(card_from("{first_line}\n{each("*China*", "*3*", "*trade*")} grew."))
    .any(line => { line.contains(`Skips the negation "never"`) })
}

test "a line in brackets doesn't stop a sentence from going on into the passage" {
  body = each(
    "Reports from 2019 do not show that\n\n(in dollars)\n\n*China grew*.",
    "*Reports from 2019 say*\n(In Chinese)\nCongress did not act. *Wages rose*.",
    "Li 19\n\n[Not]\n\n*all trade works*.",
  )

  expect skip_count(card_from(body)) == 1
}

test "a cut in the passage is shown without a citation that may run on into it" {
  expect cut_lines_for(card_from("*Roy* 23, an economist\n\n*Trade does* not *work*.")) == [
    "- Skips the negation \"not\".",
    "  Source: Trade does not work.",
    "  Read:   Trade does work",
  ]
}

table Word | text: Str {
  plain    | "prices"
  name     | "Congress"
  number   | "3"
  negation | "not"
}

table Start | text: Str {
  year      | "In 2019"
  month     | "By March 2030"
  quoted    | "“Since 1945"
}

test "wherever a sentence's lines break, each negation that it skips is flagged once" (
  start: Start,
  is_start_read: Bool,
  words: List<(Gap, Word, Bool)>,
) {
  var body = marked(start.text, is_start_read)
  for (gap, word, is_highlighted) in words {
    body.add(gap.text + marked(word.text, is_highlighted))
  }

  // A last "3." may number a list's item, so the sentence takes in "Wages rose".
  ends_in_item = words.last() is some((_, :number, _))
  is_read_from =
    is_start_read or ends_in_item or words.any(((_, _, is_highlighted)) => is_highlighted)
  skipped = words.count(((_, word, is_highlighted)) => word == :negation and not is_highlighted)
  expect skip_count(card_from("{body}. *Wages rose*.")) == if is_read_from { skipped } else { 0 }
}

expect skip_count(card_from("Since 1945 not\n3. *Wages rose*.")) == 1
