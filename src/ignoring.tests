import server/scenarios { CommandResult, run_command, write_file }
import ./cuts { described }
import ./footnotes { Footnote }
import ./main { Part, expect_report, report_on, with_tool }
import ./notation { starred }
import ./phrases { phrase }
import ./sample_sentence { count_line, one_ignored, reasons_for }
import ./word_lists

// Describes each flag that's kept, and then gives the count of the others.
fn after_ignoring(typed: Str, passage: Str, citation: Str = "Li 19") -> Text {
  sifted = sift(Card { citation: starred(citation), passage: starred(passage) }, [phrase(typed)])
  (described(sifted.shown) + ["{sifted.ignored_count} ignored"]).join(", ")
}

test "a card whose flags are all ignored isn't listed" with scenarios {
  html = """
    <h4>A diesel ban cleans the air</h4>
    <p>Li 24</p>
    <p><mark>A ban</mark> could <mark>cut soot by a third.</mark></p>
    <h4>It costs few jobs</h4>
    <p>Roy 23</p>
    <p><mark>Firms shed</mark> only <mark>two hundred workers.</mark></p>
    <h4>Children gain most</h4>
    <p>Ng 22</p>
    <p><mark>Asthma rates</mark> might <mark>fall by half.</mark></p>
    """

  expected = """
    CARDS TO REVIEW: 1 of 3 (2 flags ignored)

    3. Children gain most (case.html)
       - Skips the hedge "might".
         Source: Asthma rates might fall by half.
         Read:   Asthma rates fall by half.

    """

  expect_report("--only review --ignore could --ignore ONLY case.html", html, expected)
}

test "a sentence and a card keep the flags that aren't ignored" with scenarios {
  html = """
    <h4>Fares fall</h4>
    <p>Li 24</p>
    <p><mark>Fares</mark> could perhaps <mark>fall.</mark> Only <mark>buses</mark> could <mark>run at night.</mark></p>
    <h4>Depots are fine</h4>
    <p>Roy, an economist</p>
    <p><mark>Depots</mark> could <mark>be</mark> un<mark>safe.</mark></p>
    """

  expected = """
    CARDS TO REVIEW: 2 of 2 (4 flags ignored)

    1. Fares fall (case.html)
       - Skips the hedge "perhaps".
         Source: Fares could perhaps fall.
         Read:   Fares fall.

    2. Depots are fine (case.html)
       - Skips the negative part of "unsafe".
         Source: Depots could be unsafe.
         Read:   Depots be safe.
       - Its citation has no date.

    """

  expect_report("--only review --ignore could --ignore only case.html", html, expected)
}

test "a phrase's word is only ignored in that phrase" with scenarios {
  html = """
    <h4>It's a tax</h4>
    <p>Li 24</p>
    <p><mark>The fee is,</mark> if you will, <mark>a tax on soot.</mark> <mark>It works</mark> if you <mark>enforce it.</mark></p>
    <h4>Drivers pay</h4>
    <p>Roy 23</p>
    <p><mark>Drivers pay</mark> if you willingly <mark>charge them.</mark> <mark>They act as</mark><br>if <mark>fuel were free.</mark></p>
    """

  expected = """
    CARDS TO REVIEW: 2 of 2 (2 flags ignored)

    1. It's a tax (case.html)
       - Skips the condition "if".
         Source: It works if you enforce it.
         Read:   It works enforce it.

    2. Drivers pay (case.html)
       - Skips the condition "if".
         Source: Drivers pay if you willingly charge them.
         Read:   Drivers pay charge them.

    """

  expect_report("--only review --ignore 'if you will' --ignore 'as if' case.html", html, expected)
}

test "an ignored flag is counted once, however many options name it" with scenarios {
  html = """
    <h4>Soot falls</h4>
    <p><mark>Li 24</mark> (Why Bans Could Work)</p>
    <p><mark>Soot fell</mark> near<mark>ly everywhere,</mark> even though<sup>a</sup> <mark>traffic grew.</mark></p>
    """

  expected = """
    CARDS TO REVIEW: 0 of 1 (3 flags ignored)

    """

  expect_report(
    "--only review --ignore could --ignore nearly --ignore though --ignore 'even though' --ignore could case.html",
    html,
    expected,
  )
}

test "no count is printed if no flag was ignored" with scenarios {
  html = """
    <h4>Children gain most</h4>
    <p>Ng 22</p>
    <p><mark>Asthma rates</mark> might <mark>fall by half.</mark></p>
    """

  expected = """
    CARDS TO REVIEW: 1 of 1

    1. Children gain most (case.html)
       - Skips the hedge "might".
         Source: Asthma rates might fall by half.
         Read:   Asthma rates fall by half.

    """

  expect_report("--only review --ignore could case.html", html, expected)
}

test "an ignored word is still left out of the script and the times" with scenarios {
  html = """
    <h1>1AC</h1>
    <h2>Speaker: Ana</h2>
    <h4>A diesel ban cleans the air</h4>
    <p>Li 24</p>
    <p><mark>A ban</mark> could <mark>cut soot by a third.</mark></p>
    <h4>Children gain most</h4>
    <p>Ng 22</p>
    <p><mark>Asthma rates</mark> might <mark>fall by half.</mark></p>
    """

  expected = """
    READING SCRIPT

    == Ana ==

    1. A diesel ban cleans the air
       Li 24
       > A ban cut soot by a third.

    2. Children gain most
       Ng 22
       > Asthma rates fall by half.

    TIMING

    Speaker  Cards  Words  Words/min  Time
    Ana          2     25        200  0:08

    SPEECHES

    1AC (Ana, case.html): 0:08 of 8:00, 7:52 to spare
       0:05  1. A diesel ban cleans the air (15 words)
       0:08  2. Children gain most (10 words)
       There's room for 1575 words.

    CARDS TO REVIEW: 1 of 2 (1 flag ignored)

    2. Children gain most (Ana, case.html)
       - Skips the hedge "might".
         Source: Asthma rates might fall by half.
         Read:   Asthma rates fall by half.

    """

  expect_report("--ignore could case.html", html, expected)
}

test "text with no listed word can't be ignored" with scenarios {
  arguments = each("cuold --ignore could", "could --ignore 'you will'", "''")
  with_tool(() => {
    outcome = run_command("--only review --ignore {arguments} a.html")
    expect outcome.exit_code == 2 and outcome.stdout == "" and outcome.stderr.contains("--ignore")
  })
}

test "ignoring a negation only gets a warning" with scenarios {
  with_tool(() => {
    expect run_command("--ignore NOT a.html") == CommandResult {
      stdout: run_command("a.html").stdout,
      stderr: "cardcheck: --ignore not: a skipped negation is always flagged\n",
    }
  })
}

test "every condition and hedge can be ignored, and no negation can" {
  for word in word_lists.conditions + word_lists.hedges {
    expect after_ignoring(word, "*It* {word} *works*") == "1 ignored"
  }

  for word in word_lists.negations {
    expect after_ignoring(word, "*It* {word} *works*") == "negation {word}, 0 ignored"
  }
}

test "a negation keeps its flag in a phrase, in a citation and between joined sentences" {
  expect after_ignoring("not only", "*It is* not only *safe*") == "negation not, 1 ignored"
  expect after_ignoring("could", "*It* couldn't *work*") == "negation couldn't, 0 ignored"
  expect after_ignoring("not", "*It works*", citation: "*Li 19*, Why Not")
    == "negation Not, 0 ignored"
  expect after_ignoring("none", "*Bans* fail. None work. Taxes *cut smog*.")
    == "passed_negation None, 0 ignored"
}

test "a crossed-out negation keeps its flag, even if that's of another kind" {
  expect after_ignoring("if nonviolent", "*It works* if ~non~*violent*")
    == "reversed_word nonviolent, 1 ignored"
}

test "a negation that's parted at a citation's end keeps the flag of its first half" {
  expect after_ignoring("could", "nt *work*", citation: "*In 2019 it* could-")
    == "hedge could, 0 ignored"
}

test "an ignored word loses every flag that it has" {
  expect after_ignoring("until", "*Wait* un*til then*") == "2 ignored"
  expect after_ignoring("if unsafe", "*Stop* if un*safe* or un*fair*")
    == "reversed_word unfair, 2 ignored"
  expect after_ignoring(each("although", "though"), "*It works* al- though") == "1 ignored"
}

test "a phrase goes on from a citation just where its sentence does" {
  expect after_ignoring("as if", "if *fuel were free*", citation: "*In 2019 they acted as*")
    == "1 ignored"
  expect after_ignoring(
    "if you will",
    "you will, *a tax*",
    citation: each("*In 2019*, if", "In 2019, if"),
  ) == "1 ignored"
  expect after_ignoring("as if", "If *fuel is free*", citation: "Li 19, AS")
    == "condition If, 0 ignored"
}

test "a footnote may touch an ignored word or phrase, but not stand inside a phrase" {
  (before, after) = (each(Footnote.all).html, each(Footnote.all).html)
  expect count_line("{before}could{after}", ["could"]) == one_ignored
  expect count_line("{before}as if{after}", ["as if"]) == one_ignored
  if after != "" {
    expect count_line("as{after} if", ["as if"]) == "CARDS TO REVIEW: 1 of 1"
  }
}

test "however an ignored word is parted or raised, it has no flag left" {
  gap = each("", "-", "-<br>", "<sup>a</sup>", "<sup>l</sup>", "<sup>ld</sup>", "<sup>-</sup>")
  for first in ["cou", "<sup>cou</sup>", "x<sup>cou</sup>", "c<sup>ou</sup>", "x<sup>a</sup>cou"] {
    for second in ["ld", "<sup>ld</sup>", "l<sup>d</sup>", "<sup>ld</sup>x", "ld<sup>a</sup>x"] {
      html = first + gap + second
      is_flagged = reasons_for(html) != ""
      expect count_line(html, ["could"])
        == if is_flagged { one_ignored } else { "CARDS TO REVIEW: 0 of 1" }
    }
  }
}

test "a hedge that removed text touches can be ignored, but a negation can't" with scenarios {
  html = """
    <h4>Fares fall</h4>
    <p>Li 24</p>
    <p><mark>Fares</mark> might<del>will</del> <mark>fall.</mark></p>
    <h4>Bans work</h4>
    <p>Roy 23</p>
    <p><mark>The ban will</mark> <del>soon</del>never <mark>work.</mark></p>
    """

  expected = """
    CARDS TO REVIEW: 1 of 2 (1 flag ignored)

    2. Bans work (case.html)
       - Skips the negation "never".
         Source: The ban will soonnever work.
         Read:   The ban will work.

    """

  with_tool(() => {
    write_file("case.html", html)
    expect run_command("--only review --ignore might --ignore never case.html") == CommandResult {
      stdout: expected,
      stderr: "cardcheck: --ignore never: a skipped negation is always flagged\n",
    }
  })
}

test "a corrected word can be ignored, but not a longer one or a phrase's negation" with scenarios {
  html = """
    <h4>Bans work</h4>
    <p>Li 24</p>
    <p><mark>Bans will</mark> may<s>be</s> <mark>work.</mark></p>
    <h4>Fares fall</h4>
    <p>Roy 23</p>
    <p><mark>Fares</mark> ma<del>n</del>y <mark>fall.</mark></p>
    <h4>Buses are cheap</h4>
    <p>Ng 22</p>
    <p><mark>Buses are</mark> not only <mark>cheap.</mark></p>
    <h4>Tolls stay</h4>
    <p>Wu 21</p>
    <p><mark>Tolls stay</mark> un<mark>til spring.</mark></p>
    """

  expected = """
    CARDS TO REVIEW: 2 of 4 (4 flags ignored)

    1. Bans work (case.html)
       - Skips the hedge "maybe".
         Source: Bans will maybe work.
         Read:   Bans will work.

    3. Buses are cheap (case.html)
       - Skips the negation "not".
         Source: Buses are not only cheap.
         Read:   Buses are cheap.

    """

  with_tool(() => {
    write_file("case.html", html)
    expect run_command("--only review --ignore may --ignore 'not only' --ignore until case.html")
      == CommandResult {
        stdout: expected,
        stderr: "cardcheck: --ignore not only: a skipped negation is always flagged\n",
      }
  })
}

test "a word that removed text hid can be ignored, alone or in a phrase, even beside a negation" {
  expect after_ignoring(each("if", "as if"), "*Act* as {each("i~x~f", "~x~if", "~if~*when*")}")
    == "1 ignored"
  expect after_ignoring("might", "*It* {each("~might~never", "~never~might")}")
    == "negation never, 1 ignored"
}

test "a flag that removed text didn't hide is only ignored as it's written" {
  expect after_ignoring("may", "*It* {each("may~be~", "~may~be")}") == "hedge maybe, 0 ignored"
  expect after_ignoring("as if", "*Act* as ~good~ if") == "condition if, 0 ignored"
  expect after_ignoring("might", "*It* ~might~*not*") == "made_negation mightnot, 1 ignored"
}

table Term | text: Str | risk: Str? {
  as_word  | "as"      | none
  you      | "you"     | none
  your     | "your"    | none
  if_word  | "if"      | "condition"
  only     | "oNLY"    | "condition"
  could    | "could"   | "hedge"
  negation | "not"     | "negation"
}

table Separator | html: Str {
  space         | " "
  line          | "<br>"
  paragraph     | "<p>"
  comma         | ", "
}

table Choice | text: Str {
  could      | "COULD"
  if_word    | "if"
  negation   | "not"
  as_if      | "as if"
  if_you     | "if you"
  not_only   | "not only"
  if_only_if | "if only if"
}

data DrawnWord { before: Separator, term: Term, is_highlighted: Bool }

fn is_in_choice(words: [DrawnWord], index: Int, choice: Choice) -> Bool {
  size = choice.text.words().count()
  for start in index - size + 1..=index {
    if start < 0 or start + size > words.size { continue }

    row = words[start..start + size]
    if row.map(word => word.term.text).join(" ").equals_no_case_ascii(choice.text)
        and row[1..].all(word => word.before != :comma) {
      return true
    }
  }

  false
}

// Each card is one sentence, whose first line is taken for a citation.
test "each flag is printed or counted as ignored, as in a model that works on whole words" (
  drawn: List<List<DrawnWord>>,
  choices: List<Choice>,
) {
  var html = "<h1>1AC</h1>", expected = List<Text>(), count = 0
  for words in drawn {
    html.add("<h4>A</h4><p><mark>In 2019 it</mark>")
    for index, word in words {
      text = word.term.text
      html.add(
        word.before.html + if word.is_highlighted { "<mark>{text}</mark>" } else { "{text}" }
      )
      risk = word.term.risk else continue
      if word.is_highlighted { continue }

      if risk != "negation" and choices.any(choice => is_in_choice(words, index, choice)) {
        count += 1
      } else {
        expected.push("{risk} \"{text}\"")
      }
    }
  }

  ignored = choices.map(choice => choice.text)
  printed = report_on(html, :review, ignored)
  reasons = printed.split_text("Skips the ").map(rest => "{rest.cut('.').0}")
  expect reasons[1..].sorted() == expected.sorted()
  expect (printed.lines()[0].cut('(').1 else "0").cut(' ').0 == "{count}"
  expect report_on(html, :review).count("Skips the ") == expected.size + count
  for part in [Part.script, :timing, :speeches] {
    expect report_on(html, part, ignored) == report_on(html, part)
  }
}
