import server/scenarios
import ./cuts { flagged }
import ./main { expect_report }
import ./notation { filled, starred }

fn texts(passage: Str) -> List<Text> { split(starred(passage)).map(each => full_text(each)) }

expect texts("") == []

test "a sentence ends at a stop that's followed by a capital" {
  expect texts("It rose in 2019. Did it fall? “No!” It fell 5%.\nÉire said no. Good")
    == ["It rose in 2019. ", "Did it fall? ", "“No!” ", "It fell 5%. ", "Éire said no. ", "Good"]
}

test "where there's doubt, the sentence goes on" {
  passage = each(
    "Not even the U.S. Senate agrees.",
    "Not even Sen. Li or Prof. J. Roy agrees.",
    "Not even 'J. Roy' agrees.",
    "Not in Roe v. Wade, e.g. Texas, or Li et al. Nature.",
    "Not even Calif. Democrats or a Ph.D. Student.",
    "Not by 1.5 degrees. or so",
    "It does not... Work, or . . . Help.",
    "It does not (as was shown. See below) work.",
    "It rose by 5. Wages fell.",
    "It does not\nWork.",
    "States may not:\nTorture",
  )

  expect texts(passage).size == 1
}

test "a usual abbreviation doesn't end a sentence" {
  words = """
    admin al amend approx art assoc ca calif cf ch co const dept eg envtl esp est etc excl fig govt
    ie incl messrs para pp sec sq subsec univ viz vol vs
    """

  for word in words.words() { expect texts("Not the {word}. Report").size == 1 }
}

expect texts("It rose (or fell.\nIt rose. It fell.").size == 3
expect texts("It won’t. It is the state's. It is.").size == 3

// Each has a stop, but leaves its sentence unfinished.
table Interruption | text: Str {
  numbered         | "these:\n1."
  numbered_in_line | "these: 12."
  next_item        | "this; 2."
  after_item       | "torture prisoners.\n2."
  roman            | "these:\niv."
  later_item       | "this; or 2."
  subsection       | "these:\n1.1."
  ellipsis         | "that…."
  spaced_ellipsis  | "that ….”"
  contracted       | "the Nat’l."
  contracted_lower | "the gov't."
  title            | "Assoc."
  article          | "art."
  initials         | "the U.S."
  brand            | "Yahoo!"
  bracket          | "it (as was shown. See below)"
}

test "a sentence ends at its own stop, whatever interrupts it" (written: List<List<Interruption>>) {
  expected = written.map(parts => {
    "Not" + parts.map(part => " {part.text} Congress").join("") + " agreed. "
  })

  expect texts(expected.join("")) == expected.map(sentence => sentence.replace("\n", " "))
}

test "a number, a contraction or an exclamation can still end a sentence" {
  first =
    each("It rose by 15.", "It rose in\n2019.", "It ISN'T.", "We'll.", "It is Li's.", "It rose!")
  expect texts("{first} Wages fell.").size == 2
}

type Number = Int where 0 <= it <= 12

test "a sentence goes on past numbers with stops between, just if each is a single digit" (
  first: Number,
  rest: List<Number>,
) {
  numbers = [first] + rest
  word = numbers.map(number => "{number}").join(".")
  for place in [
    "; or ___.", ", ___.", " Article ___.", " “___.", " that:___.", "—___.", " (see ___.)",
    " “in ___.”",
  ] {
    expect texts("It is not so{filled(place, word)} Bans work.").size
      == if numbers.all(number => number <= 9) { 1 } else { 2 }
  }
}

test "a digit that's part of another word can end a sentence" {
  word = each("$5", "5%", ".5", "1,5", "3:1", "3-2", "G7", "v1.1", "(1)")
  expect texts("It was {word}. Wages fell.").size == 2
}

test "a negation is flagged past a stop that doesn't end its sentence" {
  passage = each(
    "States may not:\n1. *Torture prisoners*.",
    "It's not the Nat'l. *Guard that helps*.",
    "It's not Assoc. *Professor Li who agrees*.",
    "It's not art. *III that allows it*.",
    "It's not Yahoo! *Finance that expects growth*.",
  )

  expect flagged(passage).has("negation not")
}

test "a list's number or an ellipsis doesn't hide a negation" with scenarios {
  html = """
    <h4>Bans work</h4>
    <p>Li 24</p>
    <p>It is not true that: 1. Taxes fail; or 2. <mark>Bans work.</mark></p>
    <h4>Fares fall</h4>
    <p>Roy 23</p>
    <p>It is not true that:</p>
    <p>1.1. <mark>Fares fall.</mark></p>
    <h4>Buses run</h4>
    <p>Ng 22</p>
    <p>It is not true that…. <mark>Buses run.</mark></p>
    <h4>Depots close</h4>
    <p>Wu 21</p>
    <p>The bill did not pass in 2019. <mark>Depots close.</mark></p>
    """

  expected = """
    CARDS TO REVIEW: 3 of 4

    1. Bans work (case.html)
       - Skips the negation "not".
         Source: It is not true that: 1. Taxes fail; or 2. Bans work.
         Read:   Bans work.

    2. Fares fall (case.html)
       - Skips the negation "not".
         Source: It is not true that: 1.1. Fares fall.
         Read:   Fares fall.

    3. Buses run (case.html)
       - Skips the negation "not".
         Source: It is not true that…. Buses run.
         Read:   Buses run.

    """

  expect_report("--only review case.html", html, expected)
}
