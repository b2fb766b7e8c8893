import server/scenarios
import ./cards { Card, card_from }
import ./main { expect_report }
import ./notation { starred }
import ./review { complete_card, cut_lines_for, skip_count }

test "an issue number isn't a negation in a citation, but is in a passage" with scenarios {
  html = """
    <h4>Trade is good</h4>
    <p><mark>Lee 21</mark> (Ann Lee, World Politics, Vol. 10, No. 3)</p>
    <p>Some say that <mark>trade stops war</mark>.</p>
    <h4>Trade is cheap</h4>
    <p><mark>Roy 23</mark> (Sam Roy, Trade Review, no.4)</p>
    <p><mark>China is</mark> no. <mark>1 in exports</mark>.</p>
    """

  expected = """
    CARDS TO REVIEW: 1 of 2

    2. Trade is cheap (case.html)
       - Skips the negation "no".
         Source: China is no. 1 in exports.
         Read:   China is 1 in exports

    """

  expect_report("--only review case.html", html, expected)
}

table Detail    | text: Str     | is_issue_number: Bool | is_flagged_in_passage: Bool {
  volume        | "Vol. 10"     | false                 | false
  issue         | "No. 3"       | true                  | true
  lower_issue   | "no. 12"      | true                  | true
  unspaced      | "(no.4)"      | true                  | true
  capitals      | "NO. 3"       | false                 | true
  no_period     | "No 3"        | false                 | true
  no_digit      | "no. three"   | false                 | true
  bare          | "no."         | false                 | true
  other_word    | "not. 3"      | false                 | true
  longer_word   | "Reno. 3"     | false                 | false
  title         | "Why Not War" | false                 | true
  hedge         | "it might"    | false                 | true
  reversed_word | "un*safe*"    | false                 | true
}

test "a citation has the flags of a passage, except for its issue numbers" (phrases: List<Detail>) {
  text = starred("*Li 19*" + phrases.map(phrase => ", {phrase.text}").join(""))
  flagged = phrases.filter(phrase => phrase.is_flagged_in_passage)
  expect skip_count(Card { ..complete_card, passage: text }) == flagged.size
  expect skip_count(Card { ..complete_card, citation: text })
    == flagged.count(phrase => not phrase.is_issue_number)
}

test "an issue number isn't a negation between two sentences of a citation" {
  citation = starred("*Li 19*, a chemist. Nature, No. 3, online. At *Yale*")
  expect cut_lines_for(Card { ..complete_card, citation }) == []
}

test "an issue number has to be wholly in the citation, even where a sentence goes on from it" {
  expect skip_count(card_from("Li 19, No. 3\n\n*trade works*.")) == 0
  expect skip_count(card_from("*Li 19*\n\nwe are no. 1. *Trade works*.")) == 1
  expect skip_count(card_from("*Li 19*, no.\n\n*3 bans work*.")) == 1
}

test "an issue number gets no flag for being hidden by removed letters" {
  (text, count) = each(("No~s~. 3", 0), ("N~r~o. ~2 ~3", 0), ("No~s~ 3", 1), ("No~t~. 3", 1))
  expect skip_count(Card { ..complete_card, citation: starred("*Li 19*, {text}") }) == count
}
