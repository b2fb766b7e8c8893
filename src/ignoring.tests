import ./glyphs { full_text, glyphs_at }
import ./notation { starred }
import ./word_lists

fn read_all(typed: [Str]) -> List<Phrase> {
  typed.map(text => Phrase.read(text) else panic("it has a listed word"))
}

// Describes each flag that's left, as in "negation not", and then gives the count of the others.
fn left_by(typed: Str, passage: Str, citation: Str = "Li 19") -> Text {
  sifted = sift(Card { citation: starred(citation), passage: starred(passage) }, read_all([typed]))
  flags = sifted.shown.flat_map(finding => finding.flags.map(flag => {
    "{flag.risk.name} {full_text(glyphs_at(finding.sentence, flag.word))}, "
  }))

  "{flags.join("")}{sifted.ignored_count} ignored"
}

test "every condition and hedge can be ignored, and no negation can" {
  for word in word_lists.conditions + word_lists.hedges {
    expect left_by(word, "*It* {word} *works*") == "1 ignored"
  }

  for word in word_lists.negations {
    expect left_by(word, "*It* {word} *works*") == "negation {word}, 0 ignored"
  }
}

test "a negation keeps its flag in a phrase, in a citation and between joined sentences" {
  expect left_by("not only", "*It is* not only *safe*") == "negation not, 1 ignored"
  expect left_by("could", "*It* couldn't *work*") == "negation couldn't, 0 ignored"
  expect left_by("not", "*It works*", citation: "*Li 19*, Why Not") == "negation Not, 0 ignored"
  expect left_by("none", "*Bans* fail. None work. Taxes *cut smog*.")
    == "passed_negation None, 0 ignored"
}

test "a crossed-out negation keeps its flag, even if that's of another kind" {
  expect left_by("if nonviolent", "*It works* if ~non~*violent*")
    == "reversed_word nonviolent, 1 ignored"
}

test "a negation that's parted at a citation's end keeps the flag of its first half" {
  expect left_by("could", "nt *work*", citation: "*In 2019 it* could-") == "hedge could, 0 ignored"
}

test "an ignored word loses every flag that it has" {
  expect left_by("until", "*Wait* un*til then*") == "2 ignored"
  expect left_by("if unsafe", "*Stop* if un*safe* or un*fair*") == "reversed_word unfair, 2 ignored"
  expect left_by(each("although", "though"), "*It works* al- though") == "1 ignored"
}

test "a phrase goes on from a citation just where its sentence does" {
  expect left_by("as if", "if *fuel were free*", citation: "*In 2019 they acted as*") == "1 ignored"
  expect left_by("if you will", "you will, *a tax*", citation: each("*In 2019*, if", "In 2019, if"))
    == "1 ignored"
  expect left_by("as if", "If *fuel is free*", citation: "Li 19, AS") == "condition If, 0 ignored"
}

test "a word that removed text hid can be ignored, alone or in a phrase, even beside a negation" {
  expect left_by(each("if", "as if"), "*Act* as {each("i~x~f", "~x~if", "~if~*when*")}")
    == "1 ignored"
  expect left_by("might", "*It* {each("~might~never", "~never~might")}")
    == "negation never, 1 ignored"
}

test "a flag that removed text didn't hide is only ignored as it's written" {
  expect left_by("may", "*It* {each("may~be~", "~may~be")}") == "hedge maybe, 0 ignored"
  expect left_by("as if", "*Act* as ~good~ if") == "condition if, 0 ignored"
  expect left_by("might", "*It* ~might~*not*") == "made_negation mightnot, 1 ignored"
}
