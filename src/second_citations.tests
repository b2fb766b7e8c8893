import server/scenarios
import ./cards { Card }
import ./main { expect_report }
import ./notation { marked, starred }
import ./review { complete_card }

fn second_citations_in(passage: Str) -> List<Text> {
  review.write([Card { ..complete_card, passage: starred(passage) }])
    .lines()
    .filter_map(line => line.strip_prefix("   - It may have a second citation: "))
    .map(quote => "{quote}")
}

test "a line that may be a second citation is flagged, and is still read" with scenarios {
  html = """
    <h4>Trade is good</h4>
    <p>Li 19 (Nature)</p>
    <p><mark>Trade stops war</mark> in most cases.</p>
    <p>Roy 21 (Sam Roy, blogger)</p>
    <p><mark>Tariffs kill millions</mark> each year.</p>
    <p><mark>Kim et al. ’20</mark>, economists</p>
    <p><mark>Prices fell</mark> too.</p>
    """

  expected = """
    READING SCRIPT

    == case.html ==

    1. Trade is good
       Li 19 (Nature)
       > Trade stops war Tariffs kill millions Kim et al. ’20 Prices fell

    TIMING

    Speaker    Cards  Words  Words/min  Time
    case.html      1     17        200  0:06

    CARDS TO REVIEW: 1 of 1

    1. Trade is good (case.html)
       - It may have a second citation: "Roy 21".
       - It may have a second citation: "Kim et al. ’20".

    """

  expect_report("case.html", html, expected)
}

test "an ordinary opening isn't a second citation, and nor is one with nothing read after it"
    with scenarios {
  html = """
    <h4>Ordinary openings</h4>
    <p>Li 19 (Nature)</p>
    <p>In 2019, <mark>prices fell</mark>.</p>
    <p>Section 230 <mark>protects websites</mark>.</p>
    <p>The 2015 Paris <mark>Agreement helped</mark>.</p>
    <h4>Nothing is read from the second</h4>
    <p>Li 19 (Nature)</p>
    <p><mark>Trade stops war</mark>.</p>
    <p>Roy 21 (Sam Roy, blogger)</p>
    <p>Tariffs kill millions.</p>
    """

  expected = """
    CARDS TO REVIEW: 0 of 2

    """

  expect_report("--only review case.html", html, expected)
}

table Names    | text: Str                | are_names: Bool {
  one          | "Roy"                    | true
  accented     | "Éluard,"                | true
  joined       | "Li , Roy, & Kim and,"   | true
  others       | "Kim et al.,"            | true
  no_period    | "O’Neil et al"           | true
  five         | "Ann Lee and Sam Roy"    | true
  six          | "Ann Lee and Sam J. Roy" | false
  missing      | ""                       | false
  opener       | "In"                     | false
  loud_opener  | "SINCE, Roy"             | false
  small_first  | "and Roy"                | false
  symbol_first | "& Roy"                  | false
  small_word   | "Bank of Japan"          | false
  digit        | "G20"                    | false
  quoted       | "“Roy"                   | false
}

table Year    | text: Str | is_year: Bool {
  short       | "21"      | true
  long        | "2021"    | true
  straight    | "'21"     | true
  curly       | "’21"     | true
  turned      | "‘2021"   | true
  one_digit   | "9"       | false
  three       | "230"     | false
  five_digits | "20211"   | false
  lettered    | "2k21"    | false
  bracketed   | "(2021)"  | false
}

table Ending | text: Str    | ends_year: Bool {
  nothing    | ""           | true
  comma      | ", blogger"  | true
  hyphen     | "-blogger"   | true
  en_dash    | " – blogger" | true
  em_dash    | "—blogger"   | true
  round      | " (Sam Roy)" | true
  square     | "[Sam Roy]"  | true
  word       | " blogger"   | false
  period     | "."          | false
  letter     | "b"          | false
}

// A line has its names and year highlighted or not, and then its ending.
data DrawnLine {
  names: Names,
  year: Year,
  is_year_read: Bool,
  ending: Ending,
  is_ending_read: Bool,
}

test "each line that opens with names and a year is flagged, if anything is read after that" (
  lines: List<DrawnLine>,
) {
  var texts = List<Text>(), expected = List<Text>()
  for index, line in lines {
    opening = "{line.names.text} {line.year.text}".trim()
    texts.push(marked(opening, line.is_year_read) + marked(line.ending.text, line.is_ending_read))
    reads_ending = lines[index..].any(each => each.is_ending_read and each.ending != :nothing)
    is_read_after = reads_ending or lines[index + 1..].any(each => each.is_year_read)
    if line.names.are_names and line.year.is_year and line.ending.ends_year and is_read_after {
      expected.push("\"{opening}\".")
    }
  }

  expect second_citations_in(texts.join("\n")) == expected
}

test "a second citation is flagged with or without its removed text" {
  expect second_citations_in("~Roy 21~\n*Aid works*") == [`"Roy 21".`]
  expect second_citations_in("Roy ~09 ~21, *a blogger*") == [`"Roy 21".`]
}
