import server/scenarios { CommandResult, run_command }
import ./cuts
import ./main { expect_report, with_tool }
import ./notation { starred }

pub const complete_card = Card {
  claim_text: "Bans work",
  citation: starred("Li 19"),
  passage: starred("*They do*"),
}

pub fn cut_lines_for(card: Card) -> List<Text> { cut_lines(sift(card, []).shown) }

pub fn skip_count(card: Card) -> Int { cut_lines_for(card).sum(line => line.count("Skips the")) }

expect write([complete_card]) == "CARDS TO REVIEW: 0 of 1\n"

test "a card with a missing part is listed, but a debater's own argument isn't" {
  expect layout_lines(Card { claim_text: "Bans work" }) == []
  expect layout_lines(Card { ..complete_card, claim_text: none }) == ["- It has no claim."]
  expect layout_lines(Card { ..complete_card, citation: [] }) == ["- It has no citation."]
  expect layout_lines(Card { ..complete_card, citation: starred("Li") })
    == ["- Its citation has no date."]
  expect layout_lines(Card { ..complete_card, passage: [] }) == ["- It has no passage."]
  expect layout_lines(Card { ..complete_card, passage: starred("They do") })
    == ["- Nothing in its passage is highlighted."]
}

test "each kind of flag has its own words" {
  passage = starred("*It* might not *be* un*safe* unless *we* k*no*w")
  expect cut_lines_for(Card { ..complete_card, passage })[0]
    == `- Skips the negation "not". Skips the condition "unless". Skips the hedge "might". `
      + `Skips the negative part of "unsafe". Makes a negation out of "know".`
}

test "a card with no claim, and a passage with no words, can still be listed" {
  expect write([
    Card { file: "a", speaker: "a", citation: starred("Li 19"), passage: starred("*…*") },
  ]) == "CARDS TO REVIEW: 1 of 1\n\n1. (no claim) (a)\n   - It has no claim.\n"
}

test "a sentence that's passed over is shown with no reading" {
  findings = cuts.check(starred("*Bans* fail. None work. Taxes *cut smog*."))
  expect findings.flat_map(finding => finding_lines(finding))
    == ["- Joins two sentences across the negation \"None\".", "  Source: None work."]
}

test "cards are linked by their passages, and never by their claims or citations" {
  same_claim = Card { ..complete_card, passage: starred("*Smog fell*") }
  same_passage = Card {
    file: "b.html",
    speaker: "b.html",
    claim_text: "Other",
    citation: starred("Roy 21"),
    passage: starred("They *do*"),
  }

  expect write([Card { ..complete_card, file: "a.html", speaker: "Ana" }, same_claim, same_passage])
    == """
      CARDS TO REVIEW: 1 of 3

      3. Other (b.html)
         - Shares 2 words with the passage of card 1 (Ana, a.html).
         - Reads 1 word that card 1 has already read.

      """
}

test "a second citation comes after a card's other flags" {
  card = Card { file: "a", speaker: "a", passage: starred("Roy 21\n*It does* not") }
  expect write([card, card]).ends_with("""
    2. (no claim) (a)
       - Skips the negation "not".
         Source: Roy 21 It does not
         Read:   It does
       - Shares 5 words with the passage of card 1 (a).
       - Reads 2 words that card 1 has already read.
       - It has no claim.
       - It has no citation.
       - It may have a second citation: "Roy 21".

    """)
}

expect ignored_note(1200) == " (1200 flags ignored)"

test "a skipped negation is shown beside its source" with scenarios {
  expected = """
    CARDS TO REVIEW: 1 of 3

    1. The ban works (Ana, a.html)
       - Skips the negation "not".
         Source: The ban will not cut smog.
         Read:   The ban will cut smog

    """

  with_tool(() => {
    expect run_command("--only review a.html b.html") == CommandResult { stdout: expected }
  })
}

test "a card with a missing part is still printed and timed, and is listed for review"
    with scenarios {
  html = """
    <p>Li 24</p>
    <p><mark>Smog fell.</mark></p>
    <h4>Fares fall</h4>
    <p>Roy 23</p>
    <h4>Buses run</h4>
    <p>Ng 22</p>
    <p>Buses do not run.</p>
    <h4>So vote for us</h4>
    """

  expected = """
    READING SCRIPT

    == case.html ==

    1. (no claim)
       Li 24
       > Smog fell.

    2. Fares fall
       Roy 23

    3. Buses run
       Ng 22

    4. So vote for us

    TIMING

    Speaker    Cards  Words  Words/min  Time
    case.html      4     16        200  0:05

    CARDS TO REVIEW: 3 of 4

    1. (no claim) (case.html)
       - It has no claim.

    2. Fares fall (case.html)
       - It has no passage.

    3. Buses run (case.html)
       - Nothing in its passage is highlighted.

    """

  expect_report("case.html", html, expected)
}
