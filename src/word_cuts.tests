import server/scenarios
import ./cuts { flagged }
import ./main { expect_report }

test "a cut that reverses a word is flagged, but an abbreviation isn't" {
  expect flagged("*It is* un*safe and harm*less")
    == ["reversed_word unsafe", "reversed_word harmless"]
  expect flagged("*It is* anti-*war*") == ["reversed_word anti"]
  expect flagged("*It is not*able, *we* k*no*w") == ["made_negation notable", "made_negation know"]
  expect flagged("*The U*nited *S*tates *has* inter*national nuc*lear *unrest* in *it*") == []
}

test "skipping any negative prefix is flagged" {
  prefix = each("un", "in", "im", "il", "ir", "dis", "mis", "non", "anti")
  expect flagged("*It is* {prefix}*legal*") == ["reversed_word {prefix}legal"]

  // "In-depth" isn't negative, and "non-" is a negation in its own right.
  expect flagged("*It is* {prefix}-*legal*") == match prefix {
    "in" => []
    "non" => ["negation non"]
    else => ["reversed_word {prefix}"]
  }
}

expect flagged("*It is* un-*American*") == ["reversed_word un"]

test "the month of May isn't a hedge" with scenarios {
  html = """
    <h4>Wages rose</h4>
    <p><mark>Li 19</mark> (Nature, 4 May)</p>
    <p><mark>Wages rose</mark> in May; <mark>prices fell</mark> in May-June.</p>
    <p><mark>Rents held</mark> in May</p>
    <h4>Fares fall</h4>
    <p>Roy 23</p>
    <p><mark>Fares</mark> may <mark>fall.</mark> <mark>Tolls</mark> MAY <mark>rise.</mark> Maybe <mark>buses run.</mark></p>
    """

  expected = """
    CARDS TO REVIEW: 1 of 2

    2. Fares fall (case.html)
       - Skips the hedge "may".
         Source: Fares may fall.
         Read:   Fares fall.
       - Skips the hedge "MAY".
         Source: Tolls MAY rise.
         Read:   Tolls rise.
       - Skips the hedge "Maybe".
         Source: Maybe buses run.
         Read:   buses run.

    """

  expect_report("--only review case.html", html, expected)
}

test "only its spelling says whether a skipped may is a hedge" (next: Char) {
  drawn = if unicode.is_letter(next) or next is '*' | '~' { "" } else { "{next}" }
  for after in [drawn, drawn + " June", "-June", "- and", "’s", "ʼs", "\n", "19"] {
    for (word, count) in [("May", 0), ("Ma- y", 0), ("may", 1), ("MAY", 1), ("Maybe", 1)] {
      expect flagged("*It rose* {word}{after}").size == count
    }
  }
}
