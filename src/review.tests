import ./cards { card_from }
import ./citations { Gap }
import ./cuts
import ./notation { marked, starred }

const whole = Card {
  claim_text: "Bans work",
  citation: starred("Li 19"),
  passage: starred("*They do*"),
}

fn lines_for(card: Card) -> List<Text> { cut_lines(sift(card, []).shown) }

expect write([whole]) == "CARDS TO REVIEW: 0 of 1\n"

test "a card with a missing part is listed, but a debater's own argument isn't" {
  expect layout_lines(Card { claim_text: "Bans work" }) == []
  expect layout_lines(Card { ..whole, claim_text: none }) == ["- It has no claim."]
  expect layout_lines(Card { ..whole, citation: [] }) == ["- It has no citation."]
  expect layout_lines(Card { ..whole, citation: starred("Li") }) == ["- Its citation has no date."]
  expect layout_lines(Card { ..whole, passage: [] }) == ["- It has no passage."]
  expect layout_lines(Card { ..whole, passage: starred("They do") })
    == ["- Nothing in its passage is highlighted."]
}

test "each kind of flag has its own words" {
  passage = starred("*It* might not *be* un*safe* unless *we* k*no*w")
  expect lines_for(Card { ..whole, passage })[0]
    == `- Skips the negation "not". Skips the condition "unless". Skips the hedge "might". `
      + `Skips the negative part of "unsafe". Makes a negation out of "know".`
}

test "a card with no claim, and a passage with no words, can still be listed" {
  expect write([
    Card { file: "a", speaker: "a", citation: starred("Li 19"), passage: starred("*…*") },
  ]) == "CARDS TO REVIEW: 1 of 1\n\n1. (no claim) (a)\n   - It has no claim.\n"
}

test "a sentence that's passed over is shown with no reading" {
  findings = cuts.check(starred("*Bans* fail. None work. Taxes *cut smog*."))
  expect findings.flat_map(finding => finding_lines(finding))
    == ["- Joins two sentences across the negation \"None\".", "  Source: None work."]
}

test "cards are linked by their passages, and never by their claims or citations" {
  same_claim = Card { ..whole, passage: starred("*Smog fell*") }
  same_passage = Card {
    file: "b.html",
    speaker: "b.html",
    claim_text: "Other",
    citation: starred("Roy 21"),
    passage: starred("They *do*"),
  }

  expect write([Card { ..whole, file: "a.html", speaker: "Ana" }, same_claim, same_passage]) == """
    CARDS TO REVIEW: 1 of 3

    3. Other (b.html)
       - Shares 2 words with the passage of card 1 (Ana, a.html).
       - Reads 1 word that card 1 has already read.

    """
}

test "a negation is flagged even in a passage that looks like a citation" {
  card = Card { ..whole, citation: starred("*China* will not act by *2030*.") }
  expect write([card]).contains("Skips the negation \"not\".")
}

table Detail    | text: Str     | is_issue_number: Bool | is_flagged_in_passage: Bool {
  volume        | "Vol. 10"     | false                 | false
  issue         | "No. 3"       | true                  | true
  lower_issue   | "no. 12"      | true                  | true
  unspaced      | "(no.4)"      | true                  | true
  capitals      | "NO. 3"       | false                 | true
  no_period     | "No 3"        | false                 | true
  no_digit      | "no. three"   | false                 | true
  bare          | "no."         | false                 | true
  other_word    | "not. 3"      | false                 | true
  longer_word   | "Reno. 3"     | false                 | false
  title         | "Why Not War" | false                 | true
  hedge         | "it might"    | false                 | true
  reversed_word | "un*safe*"    | false                 | true
}

fn flag_count(card: Card) -> Int { lines_for(card).sum(line => line.count("Skips the")) }

test "a citation has the flags of a passage, except for its issue numbers" (phrases: List<Detail>) {
  text = starred("*Li 19*" + phrases.map(phrase => ", {phrase.text}").join(""))
  flagged = phrases.filter(phrase => phrase.is_flagged_in_passage)
  expect flag_count(Card { ..whole, passage: text }) == flagged.size
  expect flag_count(Card { ..whole, citation: text })
    == flagged.count(phrase => not phrase.is_issue_number)
}

test "an issue number isn't a negation between two sentences of a citation" {
  citation = starred("*Li 19*, a chemist. Nature, No. 3, online. At *Yale*")
  expect lines_for(Card { ..whole, citation }) == []
}

table Word | text: Str {
  plain    | "prices"
  name     | "Congress"
  number   | "3"
  negation | "not"
}

table Start | text: Str {
  year      | "In 2019"
  month     | "By March 2030"
  quoted    | "“Since 1945"
}

test "wherever a sentence's lines break, each negation that it skips is flagged once" (
  start: Start,
  is_start_read: Bool,
  words: List<(Gap, Word, Bool)>,
) {
  var body = marked(start.text, is_start_read)
  for (gap, word, is_highlighted) in words {
    body.add(gap.text + marked(word.text, is_highlighted))
  }

  // A last "3." may number a list's item, so the sentence takes in "Wages rose".
  ends_in_item = words.last() is some((_, :number, _))
  is_read_from =
    is_start_read or ends_in_item or words.any(((_, _, is_highlighted)) => is_highlighted)
  skipped = words.count(((_, word, is_highlighted)) => word == :negation and not is_highlighted)
  expect flag_count(card_from("{body}. *Wages rose*.")) == if is_read_from { skipped } else { 0 }
}

expect flag_count(card_from("Since 1945 not\n3. *Wages rose*.")) == 1

test "a citation's sentence doesn't go on into a passage that begins with a capital" {
  body = each(
    "Li 19, Why Not War\n\n*Trade works*.",
    "*Li 19*, a chemist\n\nNot so. *Trade works*.",
    "*Department of Energy 21*\n\nNot so. *Trade works*.",
    "*Department of Energy 21* (Annual Report)\n\n“Not so.” *Trade works*.",
    "*Roy* 23 [an economist].\n\nNot so. Today *trade works*.",
  )

  expect lines_for(card_from(body)) == []
}

test "a line that only has a digit in common with a citation goes on, whatever follows it" {
  body = each(
    "*In 2019 the*\nSenate did not act. *Wages rose*.",
    "*After the crash of 2008*\n\nCongress did not act. *Wages rose*.",
    "*In 2019 prices* (in dollars)\ndid not rise. *Wages rose*.",
    "*In 2019 the ports* (all of them)\n3 times did not open. *Wages rose*.",
    "*In 2019 the ban will* come.\n\nIt won't work. Taxes *cut smog*.",
    "*In 2019 the ban will* come. It won't work.\n\nTaxes *cut smog*.",
  )

  expect lines_for(card_from(body)).count(line => line.contains("the negation")) == 1
}

test "a cut in the passage is shown without a citation that may run on into it" {
  expect lines_for(card_from("*Roy* 23, an economist\n\n*Trade does* not *work*.")) == [
    "- Skips the negation \"not\".",
    "  Source: Trade does not work.",
    "  Read:   Trade does work",
  ]
}

test "an issue number has to be wholly in the citation, even where a sentence goes on from it" {
  expect flag_count(card_from("Li 19, No. 3\n\n*trade works*.")) == 0
  expect flag_count(card_from("*Li 19*\n\nwe are no. 1. *Trade works*.")) == 1
  expect flag_count(card_from("*Li 19*, no.\n\n*3 bans work*.")) == 1
}

test "a line that's plainly half a sentence goes on, though it looks like a citation" {
  body = each(
    "*In March 2019*\n\nCongress did not act. *Wages rose*.",
    "Reports from 2019 do not show that\n\n*China grew*.",
    "In 2019 prices did not rise\n*3 percent*.",
  )

  expect flag_count(card_from(body)) == 1
}

test "a line that breaks off at a joining word goes on, whatever is read of it" {
  last = each("that", "the", "of", "by", "to", "and", "is", "not")
  first_line = each("Reports from 2019 never say {last}", "Reports from *2019* never say {last}")
  expect lines_for(card_from("{first_line}\n{each("*China*", "*3*", "*trade*")} grew."))
    .any(line => { line.contains(`Skips the negation "never"`) })
}

test "a line in brackets doesn't stop a sentence from going on into the passage" {
  body = each(
    "Reports from 2019 do not show that\n\n(in dollars)\n\n*China grew*.",
    "*Reports from 2019 say*\n(In Chinese)\nCongress did not act. *Wages rose*.",
    "Li 19\n\n[Not]\n\n*all trade works*.",
  )

  expect flag_count(card_from(body)) == 1
}

table Names    | text: Str                | are_names: Bool {
  one          | "Roy"                    | true
  accented     | "Éluard,"                | true
  joined       | "Li , Roy, & Kim and,"   | true
  others       | "Kim et al.,"            | true
  no_period    | "O’Neil et al"           | true
  five         | "Ann Lee and Sam Roy"    | true
  six          | "Ann Lee and Sam J. Roy" | false
  missing      | ""                       | false
  opener       | "In"                     | false
  loud_opener  | "SINCE, Roy"             | false
  small_first  | "and Roy"                | false
  symbol_first | "& Roy"                  | false
  small_word   | "Bank of Japan"          | false
  digit        | "G20"                    | false
  quoted       | "“Roy"                   | false
}

table Year    | text: Str | is_year: Bool {
  short       | "21"      | true
  long        | "2021"    | true
  straight    | "'21"     | true
  curly       | "’21"     | true
  turned      | "‘2021"   | true
  one_digit   | "9"       | false
  three       | "230"     | false
  five_digits | "20211"   | false
  lettered    | "2k21"    | false
  bracketed   | "(2021)"  | false
}

table Ending | text: Str    | ends_year: Bool {
  nothing    | ""           | true
  comma      | ", blogger"  | true
  hyphen     | "-blogger"   | true
  en_dash    | " – blogger" | true
  em_dash    | "—blogger"   | true
  round      | " (Sam Roy)" | true
  square     | "[Sam Roy]"  | true
  word       | " blogger"   | false
  period     | "."          | false
  letter     | "b"          | false
}

// A line has its names and year highlighted or not, and then its ending.
data DrawnLine {
  names: Names,
  year: Year,
  is_year_read: Bool,
  ending: Ending,
  is_ending_read: Bool,
}

fn second_citations_in(passage: Str) -> List<Text> {
  write([Card { ..whole, passage: starred(passage) }])
    .lines()
    .filter_map(line => line.strip_prefix("   - It may have a second citation: "))
    .map(quote => "{quote}")
}

test "each line that opens with names and a year is flagged, if anything is read after that" (
  lines: List<DrawnLine>,
) {
  var texts = List<Text>(), expected = List<Text>()
  for index, line in lines {
    opening = "{line.names.text} {line.year.text}".trim()
    texts.push(marked(opening, line.is_year_read) + marked(line.ending.text, line.is_ending_read))
    reads_ending = lines[index..].any(each => each.is_ending_read and each.ending != :nothing)
    is_read_after = reads_ending or lines[index + 1..].any(each => each.is_year_read)
    if line.names.are_names and line.year.is_year and line.ending.ends_year and is_read_after {
      expected.push("\"{opening}\".")
    }
  }

  expect second_citations_in(texts.join("\n")) == expected
}

test "a second citation is flagged with or without its removed text" {
  expect second_citations_in("~Roy 21~\n*Aid works*") == [`"Roy 21".`]
  expect second_citations_in("Roy ~09 ~21, *a blogger*") == [`"Roy 21".`]
}

test "a second citation comes after a card's other flags" {
  card = Card { file: "a", speaker: "a", passage: starred("Roy 21\n*It does* not") }
  expect write([card, card]).ends_with("""
    2. (no claim) (a)
       - Skips the negation "not".
         Source: Roy 21 It does not
         Read:   It does
       - Shares 5 words with the passage of card 1 (a).
       - Reads 2 words that card 1 has already read.
       - It has no claim.
       - It has no citation.
       - It may have a second citation: "Roy 21".

    """)
}

expect ignored_note(1200) == " (1200 flags ignored)"

test "an issue number gets no flag for being hidden by removed letters" {
  (text, count) = each(("No~s~. 3", 0), ("N~r~o. ~2 ~3", 0), ("No~s~ 3", 1), ("No~t~. 3", 1))
  expect flag_count(Card { ..whole, citation: starred("*Li 19*, {text}") }) == count
}
