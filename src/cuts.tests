import ./glyphs { full_text }
import ./notation { starred }

// Describes each flag, as in "negation not".
fn flagged(passage: Str) -> List<Text> {
  check(starred(passage)).flat_map(finding => finding.flags.map(flag => {
    "{flag.risk.name} {full_text(word_around(finding.sentence, flag.at))}"
  }))
}

test "the spec's three words are flagged" {
  expect flagged("*It* might not *work* unless we pay.")
    == ["negation not", "condition unless", "hedge might"]
}

test "a negation is flagged wherever it is in the sentence" {
  expect flagged("Not *all bans work*.") == ["negation Not"]
  expect flagged("*Bans work*, or NOT") == ["negation NOT"]
  expect flagged("It is not true, says Dr. Li, that\n*bans work*.") == ["negation not"]
}

test "punctuation and footnotes don't hide a negation" {
  written = each("'not'", "“not”", "(not)", "—not—", "not12", "not-yet", "will/not", "_not_")
  expect flagged("*It does* {written} *work*") == ["negation not"]
}

test "a negation that's only partly read is flagged" {
  expect flagged("*It can*not *work*") == ["negation cannot"]
  expect flagged("*It does*n’t *work*") == ["negation doesn’t"]
  expect flagged("*It* mightn't've *worked*") == ["negation mightn't've"]
  expect flagged("*It* n*ever works*") == ["negation never"]
}

test "every listed negation is flagged when it's skipped, and not when it's read" {
  for word in negations {
    expect flagged("*It does* {word} *work*") == ["negation {word}"]
    expect flagged("It *does {word} work*") == []
  }
}

test "words that only look listed aren't flagged" {
  expect flagged("*It* is another notable knot in Noël’s canton, in May 2019, that *works*") == []
}

test "a sentence that isn't read isn't flagged" {
  expect flagged("It is not cheap. *It works*. It might not last.") == []
}

table Word | text: Str | risk: Str? {
  plain    | "bans"    | none
  similar  | "notes"   | none
  negation | "not"     | "negation"
  short    | "won’t"   | "negation"
  proviso  | "unless"  | "condition"
  doubt    | "might"   | "hedge"
}

test "matches a model that works on whole words" (passage: List<List<(Word, Bool)>>) {
  var text = "", expected = List<Text>()
  for sentence in passage {
    text.add("Today")
    for (word, is_read) in sentence {
      text.add(if is_read { " *{word.text}*" } else { " {word.text}" })
      if word.risk is some(risk) and not is_read and sentence.any(other => other.1) {
        expected.push("{risk} {word.text}")
      }
    }

    text.add(". ")
  }

  expect flagged(text).sorted() == expected.sorted()
}
