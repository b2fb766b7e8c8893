import server/scenarios
import ./cards { card_from, card_with, cards_in }
import ./main { expect_report }
import ./notation { marked, starred }
import ./review

test "a highlighted citation is printed as the citation" with scenarios {
  html = """
    <h4>Trade is good</h4>
    <p><mark>Department of Energy 21</mark> (Annual Report)</p>
    <p>Some say that <mark>trade stops war</mark>.</p>
    """

  expected = """
    READING SCRIPT

    == case.html ==

    1. Trade is good
       Department of Energy 21 (Annual Report)
       > trade stops war

    TIMING

    Speaker    Cards  Words  Words/min  Time
    case.html      1     10        200  0:03

    CARDS TO REVIEW: 0 of 1

    """

  expect_report("case.html", html, expected)
}

test "any part of a citation may be highlighted, and is timed" with scenarios {
  html = """
    <h4>Trade is good</h4>
    <p><mark>Smith 19</mark> (John Smith, <mark>professor of law</mark> at Yale)</p>
    <p>Some say that <mark>trade stops war</mark>.</p>
    <h4>Trade is cheap</h4>
    <p><mark>Roy</mark> 23 (Sam Roy, economist)</p>
    <p><mark>Prices fell</mark> last year.</p>
    <h4>Trade is quick</h4>
    <p><mark>Li 24</mark> (Mei Li, <mark>Yale</mark>)</p>
    <p><mark>Ships are fast</mark> now.</p>
    """

  expected = """
    READING SCRIPT

    == case.html ==

    1. Trade is good
       Smith 19 (John Smith, professor of law at Yale)
       > trade stops war

    2. Trade is cheap
       Roy 23 (Sam Roy, economist)
       > Prices fell

    3. Trade is quick
       Li 24 (Mei Li, Yale)
       > Ships are fast

    TIMING

    Speaker    Cards  Words  Words/min  Time
    case.html      3     27        200  0:09

    CARDS TO REVIEW: 0 of 3

    """

  expect_report("case.html", html, expected)
}

test "a line break ends a highlighted citation" with scenarios {
  html = """
    <h4>Trade is good</h4>
    <p><mark>van der Berg 21</mark><br>Some say that <mark>trade stops war</mark>.</p>
    <p>It <mark>also feeds people</mark>.</p>
    """

  expected = """
    READING SCRIPT

    == case.html ==

    1. Trade is good
       van der Berg 21
       > trade stops war also feeds people

    TIMING

    Speaker    Cards  Words  Words/min  Time
    case.html      1     13        200  0:04

    CARDS TO REVIEW: 0 of 1

    """

  expect_report("case.html", html, expected)
}

test "a highlighted citation has a digit in its first ten words, and more after it" with scenarios {
  html = """
    <h4>Tenth word</h4>
    <p><mark>Kim, a professor of law and politics at Yale, 2019</mark></p>
    <p>Some say that <mark>trade stops war</mark>.</p>
    <h4>Eleventh word</h4>
    <p><mark>Prices fell</mark> in each of the ports that we studied 40 times.</p>
    <p><mark>Wages rose</mark> too.</p>
    <h4>Nothing follows</h4>
    <p>Since 1945 <mark>ships have grown</mark>.</p>
    """

  expected = """
    READING SCRIPT

    == case.html ==

    1. Tenth word
       Kim, a professor of law and politics at Yale, 2019
       > trade stops war

    2. Eleventh word
       > Prices fell Wages rose

    3. Nothing follows
       > ships have grown

    TIMING

    Speaker    Cards  Words  Words/min  Time
    case.html      3     26        200  0:08

    CARDS TO REVIEW: 2 of 3

    2. Eleventh word (case.html)
       - It has no citation.

    3. Nothing follows (case.html)
       - It has no citation.

    """

  expect_report("case.html", html, expected)
}

test "a citation's author and date may be highlighted" {
  expect cards_in(["####A", "*Li et al. ’19*, a chemist", "*a*"])
    == [card_with("A", "*Li et al. ’19*, a chemist", "*a*")]
}

test "a name may have small words in it" {
  name = each("Li and Roy", "Li et al", "Li et al.,", "de Gaulle", "van Dam", "von Mises", "Li in")
  expect cards_in(["####A", "*{name} 19*"]) == [card_with("A", "*{name} 19*", "")]
}

test "a highlighted passage isn't taken for a citation, unless it opens with a number" {
  expect cards_in(["####A", "*China* won't", "*b*"]) == [card_with("A", none, "*China* won't\n*b*")]
  expect cards_in(["####A", "*China* won't\nby 2030"])
    == [card_with("A", none, "*China* won't\nby 2030")]
  expect cards_in(["####A", "*In 2019 it did* not *rise*", "*b*"])
    == [card_with("A", "*In 2019 it did* not *rise*", "*b*")]
}

test "words before a date are counted as they are for timing" {
  tenth = "*a* b c d e f g well-known & i 19"
  expect cards_in(["####A", tenth, "*b*"]) == [card_with("A", tenth, "*b*")]

  eleventh = "*a* b c d e f g h—i j 19"
  expect cards_in(["####A", eleventh, "*b*"]) == [card_with("A", none, "{eleventh}\n*b*")]
}

test "a line break may end a citation, or be inside it" {
  expect cards_in(["####A", "Li 19\nnot\n*a*"]) == [card_with("A", "Li 19", "not\n*a*")]
  expect cards_in(["####A", "Li 19\nNature", "*a*"]) == [card_with("A", "Li 19\nNature", "*a*")]
}

table Piece | text: Str {
  author    | "Li"
  lower     | "report"
  year      | "’21"
  symbol    | "&"  // It isn't a word.
}

type Sequel = nothing | next_line | next_paragraph
type Padding = Int where 0 <= it <= 11  // It brings a date near the tenth word.

test "a first line is the citation if it's unread, is names and a date, or has an early digit" (
  padding: Padding,
  pieces: List<(Piece, Bool)>,
  sequel: Sequel,
) {
  written = List.filled(padding, (Piece.lower, false)) + pieces + [(Piece.author, false)]
  line = written.map(((piece, is_highlighted)) => marked(piece.text, is_highlighted)).join(" ")

  highlighted = written.filter(each => each.1).map(each => each.0)
  words = written.map(each => each.0).filter(piece => piece != :symbol)
  is_citation = highlighted.is_empty()
    or (highlighted.has(:year) and not highlighted.has(:lower))
    or (words.first_items(10).has(:year) and sequel != :nothing)

  rest = "*trade stops war*"
  found = match sequel {
    :nothing => cards_in(["####A", line])
    :next_line => cards_in(["####A", "{line}\n{rest}"])
    :next_paragraph => cards_in(["####A", line, rest])
  }

  parts: List<Text> = if sequel == :nothing { [line] } else { [line, rest] }
  expect found
    == if is_citation {
      [card_with("A", line, parts[1..].join("\n"))]
    } else {
      [card_with("A", none, parts.join("\n"))]
    }
}

test "a bracketed line after a citation belongs to it" with scenarios {
  html = """
    <h4>Trade is good</h4>
    <p><mark>Li 19</mark></p>
    <p>(Mei Li, professor of economics at the University of Chicago, Urban Review, Vol. 3, No. 2)</p>
    <p><mark>Trade stops war</mark>.</p>
    <h4>Aid is good</h4>
    <p><mark>Li 19</mark><br>(Mei Li, professor of economics at the University of Chicago, Urban Review, Vol. 3, No. 2) //AB</p>
    <p><mark>Aid works</mark>.</p>
    <h4>Entry is free</h4>
    <p>Act 52</p>
    <p>(a) No person shall (ever) <mark>enter the port</mark>.</p>
    """

  expected = """
    READING SCRIPT

    == case.html ==

    1. Trade is good
       Li 19 (Mei Li, professor of economics at the University of Chicago, Urban Review, Vol. 3, No. 2)
       > Trade stops war

    2. Aid is good
       Li 19 (Mei Li, professor of economics at the University of Chicago, Urban Review, Vol. 3, No. 2) //AB
       > Aid works

    3. Entry is free
       Act 52
       > enter the port

    TIMING

    Speaker    Cards  Words  Words/min  Time
    case.html      3     23        200  0:07

    CARDS TO REVIEW: 1 of 3

    3. Entry is free (case.html)
       - Skips the negation "No".
         Source: (a) No person shall (ever) enter the port.
         Read:   enter the port

    """

  expect_report("case.html", html, expected)
}

table NextLine | text: Str                                | is_citation: Bool {
  round        | "(Mei Li, Vol. 3, No. 2)"                | true
  square       | "[Mei Li, 1) chemist]"                   | true
  nested       | "(Mei Li (Yale) in [the] Urban Review)." | true
  signed       | "(Mei Li) // AB"                         | true
  edited       | "~see~ (Mei Li) ~cut by~ AB"             | true
  crossed_out  | "~(Mei Li)~"                             | true
  two_words    | "(Mei Li) by AB"                         | false
  subsection   | "(a) People shall (always)"              | false
  unclosed     | "(Mei Li (Yale)"                         | false
  mismatched   | "(Mei Li]"                               | false
  late         | "Mei (Li)"                               | false
  highlighted  | "(Mei *Li*)"                             | false
  read_after   | "(a) *Trade*"                            | false
  negated      | "(a) ~No law says~"                      | false
}

table Author | text: Str {
  unread     | "Li 19"
  read       | "*Li 19*"
  long       | "*Bank of Japan 19*"
}

pub table Gap | text: Str {
  space       | " "
  line        | "\n"
  paragraph   | "\n\n"
}

type Break = Gap where it != :space

test "a citation takes the one line after it, just if that's unread and in brackets" (
  author: Author,
  first_break: Break,
  next: NextLine,
  later: List<NextLine>,
  last_break: Break,
) {
  rest = ["*Trade works*."] + later.map(line => line.text)

  // A first paragraph with only a name and a date highlighted is all citation, so that one goes on.
  gap = if author != :long and first_break == :line { Gap.line } else { last_break }
  card = card_from("{author.text}{first_break.text}{next.text}{gap.text}{rest.join("\n")}")
  lines = [author.text, next.text] + rest
  size = if next.is_citation { 2 } else { 1 }
  expect card.citation == starred(lines[..size].join("\n"))
  expect card.passage == starred(lines[size..].join("\n"))
}

test "a citation's second paragraph may have several lines, but there's no third" {
  card = card_from("Li 19\n\n(Mei Li,\nYale)\n\n(Nature)\n\n*Trade works*.")
  expect card.citation == starred("Li 19\n(Mei Li,\nYale)")
  expect card_from("*Trade works*\n\n(a lot)").citation == []
}

test "no part of a citation links two cards" {
  details = "(Mei Li, professor of economics at the University of Chicago, Urban Review)"
  citation = "{each(Author.all).text}{each("\n", "\n\n")}{details}"
  expect not review.write([
    card_from("{citation}\n\n*Trade works*."),
    card_from("{citation}\n\n*Aid works*."),
  ]).contains("Shares")
}

test "a highlighted citation doesn't link two cards" with scenarios {
  html = """
    <h4>Trade is good</h4>
    <p><mark>Center for American Progress 21</mark> (Annual Report on Trade and Security in the Pacific)</p>
    <p>Some say that <mark>trade stops war</mark>.</p>
    <h4>Trade is good</h4>
    <p><mark>Center for American Progress 21</mark> (Annual Report on Trade and Security in the Pacific)</p>
    <p><mark>Prices fell</mark> last year.</p>
    """

  expected = """
    CARDS TO REVIEW: 0 of 2

    """

  expect_report("--only review case.html", html, expected)
}
