import unicode
import ./glyphs { full_text, glyphs_at }
import ./notation { marked, starred }

// Describes each flag, as in "negation not".
pub fn described(findings: [Finding]) -> List<Text> {
  findings.flat_map(finding => finding.flags.map(flag => {
    "{flag.risk.name} {full_text(glyphs_at(finding.sentence, flag.word))}"
  }))
}

pub fn flagged(passage: Str) -> List<Text> { described(check(starred(passage))) }

test "the spec's three words are flagged" {
  expect flagged("*It* might not *work* unless we pay.")
    == ["negation not", "condition unless", "hedge might"]
}

test "a negation is flagged wherever it is in the sentence" {
  expect flagged("Not *all bans work*.") == ["negation Not"]
  expect flagged("*Bans work*, or NOT") == ["negation NOT"]
  expect flagged("It is not true, says Dr. Li, that\n*bans work*.") == ["negation not"]
}

test "punctuation and footnotes don't hide a negation" {
  written = each("'not'", "“not”", "(not)", "—not—", "not12", "not-yet", "will/not", "_not_")
  expect flagged("*It does* {written} *work*") == ["negation not"]
}

test "a negation that's only partly read is flagged" {
  expect flagged("*It can*not *work*") == ["negation cannot"]
  expect flagged("*It does*n’t *work*") == ["negation doesn’t"]
  expect flagged("*It* mightn't've *worked*") == ["negation mightn't've"]
  expect flagged("*It* n*ever works*") == ["negation never"]
}

test "every listed negation is flagged when it's skipped, and not when it's read" {
  for word in negations {
    expect flagged("*It does* {word} *work*") == ["negation {word}"]
    expect flagged("It *does {word} work*") == []
  }
}

test "the common negations are listed" {
  expect ["not", "no", "never", "nor", "neither", "none", "cannot", "n't"].all(
    word => negations.has(word)
  )
}

// These are written out from README.md, so that a word can't drop out of a list unnoticed.
const promised_negations = """
  not cannot no non none nobody nothing nowhere never neither nor without hardly scarcely barely
  rarely seldom unlikely unable impossible
  """

const promised_contractions = """
  ain't aren't can't couldn't didn't doesn't don't hadn't hasn't haven't isn't shouldn't wasn't
  weren't won't wouldn't
  """

const promised_conditions = "unless if except until only assuming although though"

const promised_hedges = """
  might may could perhaps maybe possibly potentially probably likely allegedly supposedly reportedly
  arguably sometimes almost nearly
  """

test "each word that README.md lists is flagged" {
  (risk, words) = each(
    ("negation", promised_negations),
    ("condition", promised_conditions),
    ("hedge", promised_hedges),
  )
  for word in words.words() { expect flagged("*It* {word} *works*") == ["{risk} {word}"] }
}

test "a contraction is flagged with any kind of apostrophe, or with none" {
  apostrophe = each("'", "’", "‘", "ʼ", "`", "´", "′", "")
  for word in promised_contractions.words() {
    typed = word.replace("'", apostrophe)
    expect flagged("*It* {typed} *work*") == ["negation {typed}"]
  }
}

test "skipping any negative prefix is flagged" {
  prefix = each("un", "in", "im", "il", "ir", "dis", "mis", "non", "anti")
  expect flagged("*It is* {prefix}*legal*") == ["reversed_word {prefix}legal"]

  // "In-depth" isn't negative, and "non-" is a negation in its own right.
  expect flagged("*It is* {prefix}-*legal*") == match prefix {
    "in" => []
    "non" => ["negation non"]
    else => ["reversed_word {prefix}"]
  }
}

test "words that only look listed aren't flagged" {
  expect flagged("*It* is another notable knot in Noël’s canton, in May 2019, that *works*") == []
}

test "a sentence that isn't read isn't flagged" {
  expect flagged("It is not cheap. *It works*. It might not last.") == []
}

test "a negation is flagged between two sentences that are read as one" {
  expect flagged("*The ban will* come. It might not work. Never. Taxes *cut smog*.")
    == ["passed_negation not", "passed_negation Never"]
  expect flagged("*The ban will come*. It won't work. Taxes *cut smog*.") == []
  expect flagged("*The ban will* come. It won't work. *Taxes cut smog*.") == []
}

test "a cut that reverses a word is flagged, but an abbreviation isn't" {
  expect flagged("*It is* un*safe and harm*less")
    == ["reversed_word unsafe", "reversed_word harmless"]
  expect flagged("*It is* anti-*war*") == ["reversed_word anti"]
  expect flagged("*It is not*able, *we* k*no*w") == ["made_negation notable", "made_negation know"]
  expect flagged("*The U*nited *S*tates *has* inter*national nuc*lear *unrest* in *it*") == []
}

test "a very long word is only quoted near its flag" {
  expect flagged("*a*less".repeat(100)).map(flag => flag.size).max() == "reversed_word ".size + 60
}

table Word | text: Str | risk: Str? {
  plain    | "bans"    | none
  similar  | "notes"   | none
  negation | "not"     | "negation"
  short    | "won’t"   | "negation"
  proviso  | "unless"  | "condition"
  doubt    | "might"   | "hedge"
}

fn is_read_from(sentence: [(Word, Bool)]) -> Bool { sentence.any(word => word.1) }

test "matches a model that works on whole words" (passage: List<List<(Word, Bool)>>) {
  var text = "", expected = List<Text>()
  for index, sentence in passage {
    // No sentence is read from its start, since "Today" isn't highlighted.
    is_inside_splice = passage[..index].last_where(earlier => is_read_from(earlier))
        is some(earlier)
      and not earlier[earlier.size - 1].1
      and passage[index..].any(later => is_read_from(later))

    text.add("Today")
    for (word, is_highlighted) in sentence {
      text.add(" " + marked(word.text, is_highlighted))
      risk = word.risk else continue
      if is_read_from(sentence) {
        if not is_highlighted { expected.push("{risk} {word.text}") }
      } else if is_inside_splice and risk == "negation" {
        expected.push("passed_negation {word.text}")
      }
    }

    text.add(". ")
  }

  expect flagged(text).sorted() == expected.sorted()
}

test "a negation is flagged past a stop that doesn't end its sentence" {
  passage = each(
    "States may not:\n1. *Torture prisoners*.",
    "It's not the Nat'l. *Guard that helps*.",
    "It's not Assoc. *Professor Li who agrees*.",
    "It's not art. *III that allows it*.",
    "It's not Yahoo! *Finance that expects growth*.",
  )

  expect flagged(passage).has("negation not")
}

test "a hyphen from the end of a line doesn't hide a negation" {
  expect flagged("*It* nev-\ner *works*") == ["negation nev- er"]
}

test "wherever a listed word is hyphenated, it's flagged once if it's skipped, and not if it's read" {
  hyphen = each("-\n", "- ", "-")
  for (risk, words) in [
    ("negation", promised_negations),
    ("condition", promised_conditions),
    ("hedge", promised_hedges),
  ] {
    for word in words.words() {
      for at in 2..word.size - 1 {
        broken = word[..at] + hyphen + word[at..]
        expect flagged("*It* {broken} *works*").count(flag => flag.starts_with(risk)) == 1
        expect flagged("It *{broken} works*") == []
      }
    }
  }
}

test "other hyphenated words aren't flagged" {
  expect flagged("*It is* an-other with-it clev- er - er note-\nbook -") == []
}

expect flagged("*It is* un-*American*") == ["reversed_word un"]

test "a crossed-out negation is flagged once, even with no space before or after it" {
  before = each("", "soon")
  after = each("", "soon")
  for word in negations {
    expect flagged("*It {before}*~{word}~*{after} works*").size == 1
  }
}

test "a word that's partly crossed out has the flags that skipping that part would give" {
  word =
    each("*can*~not~", "~non~*violent*", "~no~*thing*", "*does*~n’t~", "~un~*safe*", "~note~*book*")
  expect flagged("*It* {word}") == flagged("*It* {word.replace("~", "")}")
}

test "only its spelling says whether a skipped may is a hedge" (next: Char) {
  drawn = if unicode.is_letter(next) or next is '*' | '~' { "" } else { "{next}" }
  for after in [drawn, drawn + " June", "-June", "- and", "’s", "ʼs", "\n", "19"] {
    for (word, count) in [("May", 0), ("Ma- y", 0), ("may", 1), ("MAY", 1), ("Maybe", 1)] {
      expect flagged("*It rose* {word}{after}").size == count
    }
  }
}

test "a crossed-out listed word is flagged and quoted alone, whatever letters it runs into" {
  (before, after) = (each("", "soon", "*soon*"), each("", "soon", "*soon*"))
  for (risk, words) in [
    ("negation", promised_negations),
    ("condition", promised_conditions),
    ("hedge", promised_hedges),
  ] {
    for word in words.words() {
      is_prefix = before == "" and word == "non" and after == "*soon*"
      expect flagged("*It* {before}~{word}~{after} *works*")
        == [if is_prefix { "reversed_word nonsoon" } else { "{risk} {word}" }]
    }
  }
}

test "a word that's listed both with and without its removed letters has one flag" {
  expect flagged("*It* ~can~not no~t~ may~be~ ~al~though")
    == ["negation cannot", "negation not", "condition although", "hedge maybe"]
  expect flagged("*It* can~x ~no- ~x,~t") == ["negation canno- t"]
  expect flagged("*It* ~{"x".repeat(30)}~*not*able").size == 1
}

test "a word that's flagged as it's written is quoted that way" {
  expect flagged("*It*~ really ~won't *be* un*safe*~ty~")
    == ["negation won't", "reversed_word unsafety"]
}

test "a crossed-out word and its replacement each have their own flag" {
  expect flagged("*It* ~might~never") == ["negation never", "hedge might"]
  expect flagged("*It* ~never~might") == ["hedge might", "negation never"]
  expect flagged("*It* not~never~") == ["negation not", "negation never"]
}

expect flagged("*Bans* fail. No~x~ne work. Taxes *cut smog*.") == ["passed_negation None"]

test "a word that's reversed at both ends has one flag, unless it's written as two" {
  expect flagged("mis*tr*~{"x".repeat(19)}~*ust*less").size == 1
  expect flagged("mis*tr*~x q~*ust*less") == ["reversed_word mistrx", "reversed_word qustless"]
}
