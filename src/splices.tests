import server/scenarios
import ./cuts { flagged }
import ./main { expect_report }

test "a negation is flagged between two sentences that are read as one" {
  expect flagged("*The ban will* come. It might not work. Never. Taxes *cut smog*.")
    == ["passed_negation not", "passed_negation Never"]
  expect flagged("*The ban will come*. It won't work. Taxes *cut smog*.") == []
  expect flagged("*The ban will* come. It won't work. *Taxes cut smog*.") == []
}

test "an unread sentence's negation is only reported if the reading is spliced across it"
    with scenarios {
  html = """
    <h4>Bans work</h4>
    <p>Li 24</p>
    <p><mark>The ban will</mark> come soon. It will not help. Taxes <mark>cut smog.</mark></p>
    <h4>Fares fall</h4>
    <p>Roy 23</p>
    <p><mark>Fares will fall.</mark> Tolls will not. <mark>Buses will run.</mark></p>
    """

  expected = """
    CARDS TO REVIEW: 1 of 2

    1. Bans work (case.html)
       - Joins two sentences across the negation "not".
         Source: It will not help.

    """

  expect_report("--only review case.html", html, expected)
}
