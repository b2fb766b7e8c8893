import ./glyphs { full_text }
import ./notation { starred }

pub fn phrase(typed: Str) -> Phrase { Phrase.read(typed) else panic("it has a listed word") }

// Returns the parts of the source where the phrase stands, run together.
fn found(typed: Str, source: Str) -> Text {
  text = starred(source)
  full_text(positions_in(text, [phrase(typed)]).map(at => text[at]))
}

test "every listed word is accepted, in any case, alone or in a phrase" {
  for word in negations + conditions + hedges + ["mightn't"] {
    expect "{phrase(word.upper_ascii())}" == word
    expect "{phrase("it {word} works")}" == "it {word} works"
  }
}

test "text with no listed word is refused" {
  expect Phrase.read(each("", " ", ",", "cuold", "you will", "iffy", "unsafe", "could,only"))
    is none
}

expect "{phrase(" (If,  YOU’RE\n— Émile) ")}" == "if you're émile"

expect phrase("not only").has_negation() and phrase("Don’t").has_negation()
expect not phrase("only notes").has_negation()

test "a single word is found wherever it could be flagged" {
  expect found("could", "Could *cou*ld've, (COULD2) ~could~-be") == "CouldcouldCOULDcould"
  expect found("could", "cou-\nld cou-ld") == "cou- ldcou-ld"
  expect found("could", "couldʼve") == "could"
  expect found("likely", "unlikely likelyé likel- like-") == ""
}

test "a phrase is found whether or not it's read, across spaces and line breaks" {
  source = each("if you will", "*If* you\n*WI*LL", "if ~you~ \n will", "if you wi- ll")
  (before, after) = each(("", ""), ("so, ", "."), ("‘", "’ a"), ("a—", "—a"), ("a - ", "--a"))
  expect found("if you will", before + source + after) == full_text(starred(source))
}

test "a phrase isn't found if anything else stands between its words" {
  source = each("as, if", "as-if", "asif", "as. If", "as2 if", "as ~good~ if", "if as", "as ", "as")
  expect found("as if", source) == ""
}

test "a phrase's words have to be whole" {
  expect found("as if", each("has if", "as iffy", "where-as if", "where- as if", "l'as if")) == ""
  expect found("if you", each("if your", "if you're", "if you-th", "if you-\nth")) == ""
  expect found("only 5", each("only 50", "only 5,000", "only 5.5", "only 5th")) == ""
  expect found("only 5", "only 5, or") == "only 5"
}

test "a phrase's other words may have accents, apostrophes and hyphens" {
  expect found("if café's well-known", "IF CAFÉ’S well-known") == "IF CAFÉ’S well-known"
  expect found("if café", "if cafè") == ""
}
