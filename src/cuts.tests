import ./glyphs { full_text, glyphs_at }
import ./notation { marked, starred }

// Describes each flag, as in "negation not".
pub fn described(findings: [Finding]) -> List<Text> {
  findings.flat_map(finding => finding.flags.map(flag => {
    "{flag.risk.name} {full_text(glyphs_at(finding.sentence, flag.word))}"
  }))
}

pub fn flagged(passage: Str) -> List<Text> { described(check(starred(passage))) }

test "a sentence that isn't read isn't flagged" {
  expect flagged("It is not cheap. *It works*. It might not last.") == []
}

table Word | text: Str | risk: Str? {
  plain    | "bans"    | none
  similar  | "notes"   | none
  negation | "not"     | "negation"
  short    | "won’t"   | "negation"
  proviso  | "unless"  | "condition"
  doubt    | "might"   | "hedge"
}

fn is_read_from(sentence: [(Word, Bool)]) -> Bool { sentence.any(word => word.1) }

test "matches a model that works on whole words" (passage: List<List<(Word, Bool)>>) {
  var text = "", expected = List<Text>()
  for index, sentence in passage {
    // No sentence is read from its start, since "Today" isn't highlighted.
    is_inside_splice = passage[..index].last_where(earlier => is_read_from(earlier))
        is some(earlier)
      and not earlier[earlier.size - 1].1
      and passage[index..].any(later => is_read_from(later))

    text.add("Today")
    for (word, is_highlighted) in sentence {
      text.add(" " + marked(word.text, is_highlighted))
      risk = word.risk else continue
      if is_read_from(sentence) {
        if not is_highlighted { expected.push("{risk} {word.text}") }
      } else if is_inside_splice and risk == "negation" {
        expected.push("passed_negation {word.text}")
      }
    }

    text.add(". ")
  }

  expect flagged(text).sorted() == expected.sorted()
}
