import server/scenarios
import ./cuts { flagged }
import ./listed_words { promised_conditions, promised_hedges, promised_negations }
import ./main { expect_report, report_on }
import ./notation { starred }
import ./sample_sentence { count_line, one_ignored, reasons_for, reasons_with }

test "a hyphen's kind of parting depends on what follows it" {
  (text, parting) = each(
    ("nev-er", Parting.bare_hyphen),
    ("nev-", :bare_hyphen),
    ("nev- er", :line_hyphen),
    ("nev-\ner", :line_hyphen),
    ("NEV- ER", :spaced_hyphen),
    ("nev- ", :spaced_hyphen),
  )
  expect parting_at(starred(text), 3) == parting
  expect parting_at(starred(text), each(-1, 2, text.size)) is none
}

test "a hyphen from the end of a line doesn't hide a negation" {
  expect flagged("*It* nev-\ner *works*") == ["negation nev- er"]
}

test "wherever a listed word is hyphenated, it's flagged once if it's skipped, and not if it's read" {
  hyphen = each("-\n", "- ", "-")
  for (risk, words) in [
    ("negation", promised_negations),
    ("condition", promised_conditions),
    ("hedge", promised_hedges),
  ] {
    for word in words.words() {
      for at in 2..word.size - 1 {
        broken = word[..at] + hyphen + word[at..]
        expect flagged("*It* {broken} *works*").count(flag => flag.starts_with(risk)) == 1
        expect flagged("It *{broken} works*") == []
      }
    }
  }
}

test "other hyphenated words aren't flagged" {
  expect flagged("*It is* an-other with-it clev- er - er note-\nbook -") == []
}

test "a line's hyphen doesn't hide a cut that reverses a word" with scenarios {
  html = """
    <h4>Depots are fine</h4>
    <p>Li 24</p>
    <p><mark>Depots are</mark> un- <mark>safe.</mark></p>
    <h4>Soot hurts</h4>
    <p>Roy 23</p>
    <p><mark>Soot is harm</mark>- less.</p>
    <h4>Nothing changed</h4>
    <p>Ng 22</p>
    <p><mark>It is not</mark>- able <mark>progress.</mark></p>
    <h4>The ban is lawful</h4>
    <p>Wu 21</p>
    <p><mark>The ban is</mark> il-</p>
    <p><mark>legal.</mark></p>
    <h4>Smog matters</h4>
    <p>Oh 20</p>
    <p><mark>Smog is a</mark> signif- icant <mark>risk.</mark></p>
    """

  expected = """
    CARDS TO REVIEW: 4 of 5

    1. Depots are fine (case.html)
       - Skips the negative part of "un- safe".
         Source: Depots are un- safe.
         Read:   Depots are safe.

    2. Soot hurts (case.html)
       - Skips the negative part of "harm- less".
         Source: Soot is harm- less.
         Read:   Soot is harm

    3. Nothing changed (case.html)
       - Makes a negation out of "not- able".
         Source: It is not- able progress.
         Read:   It is not progress.

    4. The ban is lawful (case.html)
       - Skips the negative part of "il- legal".
         Source: The ban is il- legal.
         Read:   The ban is legal.

    """

  expect_report("--only review case.html", html, expected)
}

test "any kind or number of hyphens leaves a word its flag" with scenarios {
  html = """
    <h4>Bans work</h4>
    <p>Li 24</p>
    <p><mark>The ban will</mark> nev‐ er <mark>work.</mark></p>
    <h4>We can win</h4>
    <p>Roy 23</p>
    <p><mark>It is</mark> im- pos- sible <mark>to win.</mark></p>
    <h4>Voters agree</h4>
    <p>Ng 22</p>
    <p><mark>Voters are</mark> anti‑<mark>nuclear.</mark></p>
    """

  expected = """
    CARDS TO REVIEW: 3 of 3

    1. Bans work (case.html)
       - Skips the negation "nev‐ er".
         Source: The ban will nev‐ er work.
         Read:   The ban will work.

    2. We can win (case.html)
       - Skips the negation "im- pos- sible".
         Source: It is im- pos- sible to win.
         Read:   It is to win.

    3. Voters agree (case.html)
       - Skips the negative part of "anti".
         Source: Voters are anti‑nuclear.
         Read:   Voters are nuclear.

    """

  expect_report("--only review case.html", html, expected)
}

pub table Hyphenation | html: Str          | quoted: Str {
  absent              | ""                 | ""
  keyboard            | "- "               | "- "
  paragraph           | "-<p>"             | "- "
  typeset             | "&#x2010;<br>"     | "\u{2010} "
  non_breaking        | "&#x2011;&nbsp;"   | "\u{2011} "
  soft                | "&shy; "           | " "
  soft_line           | "<i>&shy;</i><br>" | " "
  soft_last           | "&shy;<p>"         | " "
  soft_inside         | "&shy;"            | ""
}

// The letters that are read are in capitals.
pub table Reading | letters: Str   | wording: Str {
  negation        | "impossible"   | "Skips the negation"
  first_half      | "NOthing"      | "Skips the negation"
  second_half     | "cannot"       | "Skips the negation"
  condition       | "although"     | "Skips the condition"
  hedge           | "maybe"        | "Skips the hedge"
  prefix          | "antiWAR"      | "Skips the negative part of"
  suffix          | "HARMless"     | "Skips the negative part of"
  both_ends       | "misTRUSTless" | "Skips the negative part of"
  shortened       | "NOTable"      | "Makes a negation out of"
}

// Returns the word, with the HTML that's given after each letter but the last.
pub fn Reading.html(self, after: fn(Int) -> Text) -> Text {
  var html = ""
  for at, letter in @letters.char_list() {
    if at > 0 { html.add(after(at - 1)) }
    html.add(if letter is 'A'..='Z' { "<mark>{letter.lower_ascii()}</mark>" } else { "{letter}" })
  }

  html
}

test "however lines part a word, it has its flag once, which quotes every part" (
  partings: [Hyphenation; 11],
) {
  for reading in Reading.all {
    quote = reading.html(at => partings[at].quoted).replace("<mark>", "").replace("</mark>", "")
    html = reading.html(at => partings[at].html)
    expect reasons_with(reading.wording, html) == ["{reading.wording} \"{quote}\"."]
    if reading is :condition | :hedge { expect count_line(html, [reading.letters]) == one_ignored }
  }
}

test "each kind of hyphen gives the flags that the keyboard's does" {
  hyphen = each("\u{2010}", "\u{2011}")
  for html in ["anti-<mark>war</mark>", "in-<mark>depth</mark>", "nev-er", "NEV- ER", "an-other"] {
    expect reasons_for(html.replace("-", hyphen)) == reasons_for(html)
  }

  expect reasons_for("NEV&shy; ER") == reasons_for("NEV- ER")
  expect count_line("if well{hyphen}known", ["if well-known"]) == one_ignored
  expect count_line("if well{hyphen}known", ["if well{hyphen}known"]) == one_ignored
}

test "parts are only one word if a letter, a hyphen, a space and a small letter come in a row" {
  html = each(
    "un- <mark>Safe</mark>",
    "un - <mark>safe</mark>",
    "un-- <mark>safe</mark>",
    "un– <mark>safe</mark>",
    "un &shy;<mark>safe</mark>",
    "un &shy; <mark>safe</mark>",
    "u&shy;n <mark>safe</mark>",
  )
  expect reasons_for(html) == ""
}

test "a part that's a listed word keeps its own flag" {
  expect reasons_for("short- if") == `Skips the condition "if".`
  expect reasons_for("not- able") == `Skips the negation "not- able".`
  expect reasons_for("May- be") == `Skips the hedge "May- be".`
}

test "a hyphen that only counts for flags doesn't change the script" {
  hyphen = each("&#x2010;", "&#x2011;", "&shy;")
  expect report_on("<h4>A</h4><p>Li 19<p>(a) <s>nev{hyphen} er</s><p><mark>b", :script)
    .ends_with("Li 19 (a)\n   > b\n")
}
