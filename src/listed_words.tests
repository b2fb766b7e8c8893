import ./cuts { flagged }

test "the spec's three words are flagged" {
  expect flagged("*It* might not *work* unless we pay.")
    == ["negation not", "condition unless", "hedge might"]
}

test "a negation is flagged wherever it is in the sentence" {
  expect flagged("Not *all bans work*.") == ["negation Not"]
  expect flagged("*Bans work*, or NOT") == ["negation NOT"]
  expect flagged("It is not true, says Dr. Li, that\n*bans work*.") == ["negation not"]
}

test "punctuation and footnotes don't hide a negation" {
  written = each("'not'", "“not”", "(not)", "—not—", "not12", "not-yet", "will/not", "_not_")
  expect flagged("*It does* {written} *work*") == ["negation not"]
}

test "a negation that's only partly read is flagged" {
  expect flagged("*It can*not *work*") == ["negation cannot"]
  expect flagged("*It does*n’t *work*") == ["negation doesn’t"]
  expect flagged("*It* mightn't've *worked*") == ["negation mightn't've"]
  expect flagged("*It* n*ever works*") == ["negation never"]
}

test "every listed negation is flagged when it's skipped, and not when it's read" {
  for word in negations {
    expect flagged("*It does* {word} *work*") == ["negation {word}"]
    expect flagged("It *does {word} work*") == []
  }
}

test "the common negations are listed" {
  expect ["not", "no", "never", "nor", "neither", "none", "cannot", "n't"].all(
    word => negations.has(word)
  )
}

test "words that only look listed aren't flagged" {
  expect flagged("*It* is another notable knot in Noël’s canton, in May 2019, that *works*") == []
}

// These are written out from README.md, so that a word can't drop out of a list unnoticed.
pub const promised_negations = """
  not cannot no non none nobody nothing nowhere never neither nor without hardly scarcely barely
  rarely seldom unlikely unable impossible
  """

const promised_contractions = """
  ain't aren't can't couldn't didn't doesn't don't hadn't hasn't haven't isn't shouldn't wasn't
  weren't won't wouldn't
  """

pub const promised_conditions = "unless if except until only assuming although though"

pub const promised_hedges = """
  might may could perhaps maybe possibly potentially probably likely allegedly supposedly reportedly
  arguably sometimes almost nearly
  """

test "each word that README.md lists is flagged" {
  (risk, words) = each(
    ("negation", promised_negations),
    ("condition", promised_conditions),
    ("hedge", promised_hedges),
  )
  for word in words.words() { expect flagged("*It* {word} *works*") == ["{risk} {word}"] }
}

test "a contraction is flagged with any kind of apostrophe, or with none" {
  apostrophe = each("'", "’", "‘", "ʼ", "`", "´", "′", "")
  for word in promised_contractions.words() {
    typed = word.replace("'", apostrophe)
    expect flagged("*It* {typed} *work*") == ["negation {typed}"]
  }
}
