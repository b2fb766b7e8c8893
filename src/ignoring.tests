import ./cuts { described }
import ./notation { starred }
import ./phrases { phrase }
import ./word_lists

// Describes each flag that's kept, and then gives the count of the others.
fn after_ignoring(typed: Str, passage: Str, citation: Str = "Li 19") -> Text {
  sifted = sift(Card { citation: starred(citation), passage: starred(passage) }, [phrase(typed)])
  (described(sifted.shown) + ["{sifted.ignored_count} ignored"]).join(", ")
}

test "every condition and hedge can be ignored, and no negation can" {
  for word in word_lists.conditions + word_lists.hedges {
    expect after_ignoring(word, "*It* {word} *works*") == "1 ignored"
  }

  for word in word_lists.negations {
    expect after_ignoring(word, "*It* {word} *works*") == "negation {word}, 0 ignored"
  }
}

test "a negation keeps its flag in a phrase, in a citation and between joined sentences" {
  expect after_ignoring("not only", "*It is* not only *safe*") == "negation not, 1 ignored"
  expect after_ignoring("could", "*It* couldn't *work*") == "negation couldn't, 0 ignored"
  expect after_ignoring("not", "*It works*", citation: "*Li 19*, Why Not")
    == "negation Not, 0 ignored"
  expect after_ignoring("none", "*Bans* fail. None work. Taxes *cut smog*.")
    == "passed_negation None, 0 ignored"
}

test "a crossed-out negation keeps its flag, even if that's of another kind" {
  expect after_ignoring("if nonviolent", "*It works* if ~non~*violent*")
    == "reversed_word nonviolent, 1 ignored"
}

test "a negation that's parted at a citation's end keeps the flag of its first half" {
  expect after_ignoring("could", "nt *work*", citation: "*In 2019 it* could-")
    == "hedge could, 0 ignored"
}

test "an ignored word loses every flag that it has" {
  expect after_ignoring("until", "*Wait* un*til then*") == "2 ignored"
  expect after_ignoring("if unsafe", "*Stop* if un*safe* or un*fair*")
    == "reversed_word unfair, 2 ignored"
  expect after_ignoring(each("although", "though"), "*It works* al- though") == "1 ignored"
}

test "a phrase goes on from a citation just where its sentence does" {
  expect after_ignoring("as if", "if *fuel were free*", citation: "*In 2019 they acted as*")
    == "1 ignored"
  expect after_ignoring(
    "if you will",
    "you will, *a tax*",
    citation: each("*In 2019*, if", "In 2019, if"),
  ) == "1 ignored"
  expect after_ignoring("as if", "If *fuel is free*", citation: "Li 19, AS")
    == "condition If, 0 ignored"
}

test "a word that removed text hid can be ignored, alone or in a phrase, even beside a negation" {
  expect after_ignoring(each("if", "as if"), "*Act* as {each("i~x~f", "~x~if", "~if~*when*")}")
    == "1 ignored"
  expect after_ignoring("might", "*It* {each("~might~never", "~never~might")}")
    == "negation never, 1 ignored"
}

test "a flag that removed text didn't hide is only ignored as it's written" {
  expect after_ignoring("may", "*It* {each("may~be~", "~may~be")}") == "hedge maybe, 0 ignored"
  expect after_ignoring("as if", "*Act* as ~good~ if") == "condition if, 0 ignored"
  expect after_ignoring("might", "*It* ~might~*not*") == "made_negation mightnot, 1 ignored"
}
