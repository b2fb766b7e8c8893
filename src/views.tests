// How hidden, deleted and struck text affects the flags. removed_text.tests has its other rules.
import server/scenarios
import ./cuts { flagged }
import ./footnotes { Cut }
import ./listed_words { promised_conditions, promised_hedges, promised_negations }
import ./main { expect_report }
import ./notation { filled }
import ./partings { Hyphenation, Reading }
import ./removed_text { Removal }
import ./sample_sentence { count_line, one_ignored, reasons_for, reasons_with }
import ./word_lists { negations }

test "a negation that a tracked change replaces is flagged" with scenarios {
  html = "<h4>A</h4><p>Li 19<p><mark>It will <del>not</del><ins>soon</ins> work</mark>."
  expected = """
    CARDS TO REVIEW: 1 of 1

    1. A (case.html)
       - Skips the negation "not".
         Source: It will not soon work.
         Read:   It will soon work

    """

  expect_report("--only review case.html", html, expected)
}

test "a tracked change doesn't hide a skipped word" with scenarios {
  html = """
    <h4>Bans work</h4>
    <p>Li 24</p>
    <p><mark>The ban will</mark> <ins>never</ins><del>soon</del> <mark>work.</mark></p>
    <h4>Fares fall</h4>
    <p>Roy 23</p>
    <p><mark>Fares will</mark> no<del>o</del>t <mark>fall.</mark></p>
    <h4>Depots are fine</h4>
    <p>Ng 22</p>
    <p><mark>Depots are</mark> un<del>f</del><mark>safe.</mark></p>
    """

  expected = """
    CARDS TO REVIEW: 3 of 3

    1. Bans work (case.html)
       - Skips the negation "never".
         Source: The ban will neversoon work.
         Read:   The ban will work.

    2. Fares fall (case.html)
       - Skips the negation "not".
         Source: Fares will noot fall.
         Read:   Fares will fall.

    3. Depots are fine (case.html)
       - Skips the negative part of "unsafe".
         Source: Depots are unfsafe.
         Read:   Depots are safe.

    """

  expect_report("--only review case.html", html, expected)
}

test "struck text doesn't hide a word that it touches, and isn't hidden by one" with scenarios {
  html = """
    <h4>Bans work</h4>
    <p>Li 24</p>
    <p><mark>The ban will</mark> <s>soon</s>never <mark>work.</mark></p>
    <h4>Fares fall</h4>
    <p>Roy 23</p>
    <p><mark>Fares</mark> <s>might</s><mark>will fall.</mark></p>
    <h4>Buses run</h4>
    <p>Ng 22</p>
    <p><mark>Buses will</mark> <s>soon</s>now <mark>run.</mark></p>
    """

  expected = """
    CARDS TO REVIEW: 2 of 3

    1. Bans work (case.html)
       - Skips the negation "never".
         Source: The ban will soonnever work.
         Read:   The ban will work.

    2. Fares fall (case.html)
       - Skips the hedge "might".
         Source: Fares mightwill fall.
         Read:   Fares will fall.

    """

  expect_report("--only review case.html", html, expected)
}

test "removed letters don't make a listed word out of a part of another" {
  html = each(
    "no<s>r</s>w",
    "not<del>i</del><ins>a</ins>ble",
    "k<s>x</s>not",
    "Ma<s>x</s>y",
    "<s>May</s>June",
    "<s>x</s><mark>not</mark>",
    "<mark>no<s>x</s>t</mark>",
  )
  expect reasons_with("Skips", html) == []
}

test "a crossed-out negation is flagged once, even with no space before or after it" {
  before = each("", "soon")
  after = each("", "soon")
  for word in negations {
    expect flagged("*It {before}*~{word}~*{after} works*").size == 1
  }
}

test "a word that's partly crossed out has the flags that skipping that part would give" {
  word =
    each("*can*~not~", "~non~*violent*", "~no~*thing*", "*does*~n’t~", "~un~*safe*", "~note~*book*")
  expect flagged("*It* {word}") == flagged("*It* {word.replace("~", "")}")
}

test "a crossed-out listed word is flagged and quoted alone, whatever letters it runs into" {
  (before, after) = (each("", "soon", "*soon*"), each("", "soon", "*soon*"))
  for (risk, words) in [
    ("negation", promised_negations),
    ("condition", promised_conditions),
    ("hedge", promised_hedges),
  ] {
    for word in words.words() {
      is_prefix = before == "" and word == "non" and after == "*soon*"
      expect flagged("*It* {before}~{word}~{after} *works*")
        == [if is_prefix { "reversed_word nonsoon" } else { "{risk} {word}" }]
    }
  }
}

test "a crossed-out word and its replacement each have their own flag" {
  expect flagged("*It* ~might~never") == ["negation never", "hedge might"]
  expect flagged("*It* ~never~might") == ["hedge might", "negation never"]
  expect flagged("*It* not~never~") == ["negation not", "negation never"]
}

expect flagged("*Bans* fail. No~x~ne work. Taxes *cut smog*.") == ["passed_negation None"]

test "a word that's listed both with and without its removed letters has one flag" {
  expect flagged("*It* ~can~not no~t~ may~be~ ~al~though")
    == ["negation cannot", "negation not", "condition although", "hedge maybe"]
  expect flagged("*It* can~x ~no- ~x,~t") == ["negation canno- t"]
  expect flagged("*It* ~{"x".repeat(30)}~*not*able").size == 1
}

test "a word that's reversed at both ends has one flag, unless it's written as two" {
  expect flagged("mis*tr*~{"x".repeat(19)}~*ust*less").size == 1
  expect flagged("mis*tr*~x q~*ust*less") == ["reversed_word mistrx", "reversed_word qustless"]
}

test "a word that's flagged as it's written is quoted that way" {
  expect flagged("*It*~ really ~won't *be* un*safe*~ty~")
    == ["negation won't", "reversed_word unsafety"]
}

test "a reason quotes its word without the removed text that hid it" {
  (html, cut) = each(
    ("no<del>a</del><ins>t</ins>", Cut.negation),
    ("<mark>does</mark>n<del>'</del><ins>’</ins>t", :contracted),
    ("nev- <s>x</s> er", :hyphenated),
    ("<s>x</s>nev<s>x</s>- er", :hyphenated),
    ("unless<span hidden>x</span><sup>a</sup>", :condition),
    ("<mark>harm</mark><s>ful</s>less", :suffix),
    ("it<s> soon</s>not", :negation),
    ("not<s>soon </s>so", :negation),
  )
  expect reasons_for(html) == cut.reason
}

test "a reason quotes all of a parted word, and none of the removed text that hid one"
    with scenarios {
  html = """
    <h4>Bans work</h4>
    <p>Li 24</p>
    <p><mark>The ban will</mark> nev&shy;<br>er <mark>work.</mark></p>
    <h4>Fares fall</h4>
    <p>Roy 23</p>
    <p><mark>Fares will</mark> nev<del>a</del><ins>e</ins>r <mark>fall.</mark></p>
    <h4>Buses run</h4>
    <p>Ng 22</p>
    <p><mark>Buses will</mark><s> soon</s>never <mark>run.</mark></p>
    <h4>Tolls rise</h4>
    <p>Wu 21</p>
    <p><mark>Tolls</mark> no<s>r</s>w <mark>rise.</mark></p>
    <h4>Rents hold</h4>
    <p>Oh 20</p>
    <p><mark>Rents</mark> can- not <mark>hold.</mark></p>
    """

  expected = """
    CARDS TO REVIEW: 4 of 5

    1. Bans work (case.html)
       - Skips the negation "nev er".
         Source: The ban will nev er work.
         Read:   The ban will work.

    2. Fares fall (case.html)
       - Skips the negation "never".
         Source: Fares will neva er fall.
         Read:   Fares will fall.

    3. Buses run (case.html)
       - Skips the negation "never".
         Source: Buses will soonnever run.
         Read:   Buses will run.

    5. Rents hold (case.html)
       - Skips the negation "can- not".
         Source: Rents can- not hold.
         Read:   Rents hold.

    """

  expect_report("--only review case.html", html, expected)
}

// None of these makes a listed word with the letters beside it.
table Scrap | html: Str {
  letter    | "x"
  words     | "x q"
  mark      | "x’q,"
  line      | "q<br>x"
}

type Scraps = List<(u8, Scrap, Removal)>

fn scraps_at(scraps: Scraps, at: Int, places: Int) -> Text {
  scraps
    .filter(each => each.0 % places == at)
    .map(((_, scrap, removal)) => filled(removal.html, scrap.html))
    .join("")
}

test "whatever removed text touches a word or stands in it, the word has its flag once" (
  scraps: Scraps,
  partings: [Hyphenation; 11],
  is_scrap_first: Bool,
) {
  // A removed space makes two words of one that's reversed at both ends, and each keeps its flag.
  for reading in Reading.all.filter(each => each != :both_ends) {
    places = reading.letters.size + 1
    word = reading.html(at => {
      (scrap, parting) = (scraps_at(scraps, at + 1, places), partings[at].html)
      if is_scrap_first { scrap + parting } else { parting + scrap }
    })

    html = scraps_at(scraps, 0, places) + word + scraps_at(scraps, places - 1, places)
    expect reasons_with(reading.wording, html).size == 1

    // Where "may" or "though" stands alone as it's written, the flag is that word's.
    if reading is :condition | :hedge {
      expect count_line(html, [reading.letters, "may", "though"]) == one_ignored
    }
  }
}
