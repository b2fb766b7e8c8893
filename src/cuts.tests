import ./glyphs { full_text, glyphs_at }
import ./listed_words { promised_conditions, promised_hedges, promised_negations }
import ./notation { marked, starred }

// Describes each flag, as in "negation not".
pub fn described(findings: [Finding]) -> List<Text> {
  findings.flat_map(finding => finding.flags.map(flag => {
    "{flag.risk.name} {full_text(glyphs_at(finding.sentence, flag.word))}"
  }))
}

pub fn flagged(passage: Str) -> List<Text> { described(check(starred(passage))) }

test "a sentence that isn't read isn't flagged" {
  expect flagged("It is not cheap. *It works*. It might not last.") == []
}

table Word | text: Str | risk: Str? {
  plain    | "bans"    | none
  similar  | "notes"   | none
  negation | "not"     | "negation"
  short    | "won’t"   | "negation"
  proviso  | "unless"  | "condition"
  doubt    | "might"   | "hedge"
}

fn is_read_from(sentence: [(Word, Bool)]) -> Bool { sentence.any(word => word.1) }

test "matches a model that works on whole words" (passage: List<List<(Word, Bool)>>) {
  var text = "", expected = List<Text>()
  for index, sentence in passage {
    // No sentence is read from its start, since "Today" isn't highlighted.
    is_inside_splice = passage[..index].last_where(earlier => is_read_from(earlier))
        is some(earlier)
      and not earlier[earlier.size - 1].1
      and passage[index..].any(later => is_read_from(later))

    text.add("Today")
    for (word, is_highlighted) in sentence {
      text.add(" " + marked(word.text, is_highlighted))
      risk = word.risk else continue
      if is_read_from(sentence) {
        if not is_highlighted { expected.push("{risk} {word.text}") }
      } else if is_inside_splice and risk == "negation" {
        expected.push("passed_negation {word.text}")
      }
    }

    text.add(". ")
  }

  expect flagged(text).sorted() == expected.sorted()
}

test "a crossed-out negation is flagged once, even with no space before or after it" {
  before = each("", "soon")
  after = each("", "soon")
  for word in negations {
    expect flagged("*It {before}*~{word}~*{after} works*").size == 1
  }
}

test "a word that's partly crossed out has the flags that skipping that part would give" {
  word =
    each("*can*~not~", "~non~*violent*", "~no~*thing*", "*does*~n’t~", "~un~*safe*", "~note~*book*")
  expect flagged("*It* {word}") == flagged("*It* {word.replace("~", "")}")
}

test "a crossed-out listed word is flagged and quoted alone, whatever letters it runs into" {
  (before, after) = (each("", "soon", "*soon*"), each("", "soon", "*soon*"))
  for (risk, words) in [
    ("negation", promised_negations),
    ("condition", promised_conditions),
    ("hedge", promised_hedges),
  ] {
    for word in words.words() {
      is_prefix = before == "" and word == "non" and after == "*soon*"
      expect flagged("*It* {before}~{word}~{after} *works*")
        == [if is_prefix { "reversed_word nonsoon" } else { "{risk} {word}" }]
    }
  }
}

test "a word that's listed both with and without its removed letters has one flag" {
  expect flagged("*It* ~can~not no~t~ may~be~ ~al~though")
    == ["negation cannot", "negation not", "condition although", "hedge maybe"]
  expect flagged("*It* can~x ~no- ~x,~t") == ["negation canno- t"]
  expect flagged("*It* ~{"x".repeat(30)}~*not*able").size == 1
}

test "a word that's flagged as it's written is quoted that way" {
  expect flagged("*It*~ really ~won't *be* un*safe*~ty~")
    == ["negation won't", "reversed_word unsafety"]
}

test "a crossed-out word and its replacement each have their own flag" {
  expect flagged("*It* ~might~never") == ["negation never", "hedge might"]
  expect flagged("*It* ~never~might") == ["hedge might", "negation never"]
  expect flagged("*It* not~never~") == ["negation not", "negation never"]
}

expect flagged("*Bans* fail. No~x~ne work. Taxes *cut smog*.") == ["passed_negation None"]

test "a word that's reversed at both ends has one flag, unless it's written as two" {
  expect flagged("mis*tr*~{"x".repeat(19)}~*ust*less").size == 1
  expect flagged("mis*tr*~x q~*ust*less") == ["reversed_word mistrx", "reversed_word qustless"]
}
