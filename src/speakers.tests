import server/scenarios
import ./cards { Card, card_with, cards_in }
import ./main { Part, expect_output, expect_report, report_on }
import ./notation { filled }

fn speakers_in(lines: [Str]) -> List<Text> { cards_in(lines).map(each_card => each_card.speaker) }

// Gives each card as "claim/speaker/speech".
pub fn places_in(lines: [Str]) -> List<Text> {
  cards_in(lines)
    .map(each => "{each.claim_text else ""}/{each.speaker}/{each.speech?.label else ""}")
}

test "a speaker reads until the next one is named" {
  expect speakers_in(["####A", "#Speaker: Ana", "##1AC", "####B", "####speaker : Ben", "####C"])
    == ["", "Ana", "Ben"]
}

test "a speaker's heading may be of any size" {
  hashes = "#".repeat(each(1..=6))
  expect cards_in(["{hashes}Speaker: Ana", "####A", "*a*", "{hashes}Speaker: Ben", "####B"]) == [
    Card { ..card_with("A", none, "*a*"), speaker: "Ana" },
    Card { ..card_with("B", none, ""), speaker: "Ben" },
  ]
}

test "a heading with another label, or with no name, doesn't name a speaker" {
  heading = each("#Speaker:", "#Speakers: Ben", "#Topic: Smog")
  expect speakers_in(["#Speaker: Ana", heading, "####A"]) == ["Ana"]
}

test "a speaker's heading doesn't set the size of a claim" {
  expect cards_in(["####Speaker: Ana", "#####A", "Li 19", "*a*", "#####B", "Roy 21", "*b*"]) == [
    Card { ..card_with("A", "Li 19", "*a*"), speaker: "Ana" },
    Card { ..card_with("B", "Roy 21", "*b*"), speaker: "Ana" },
  ]
}

type Level = Int where 1 <= it <= 6

test "whatever the sizes of the headings, naming speakers changes no card's text" (
  claim_size: Level,
  speaker_sizes: List<Level?>,
) {
  var lines = List<Text>(), expected = List<Card>(), speaker = ""
  for index, speaker_size in speaker_sizes {
    if speaker_size is some(size) {
      speaker = "Ana {index}"
      lines.push("#".repeat(size) + "Speaker: {speaker}")
    }

    lines += ["#".repeat(claim_size) + "Same claim", "Li {index}", "*a*"]
    expected.push(Card { ..card_with("Same claim", "Li {index}", "*a*"), speaker })
  }

  expect cards_in(lines.map(line => line[..])) == expected
}

test "without names, the largest headings that begin with a speech stand for speakers" {
  expect speakers_in(["#1ac—Smog", "####A", "#2AC", "##1NC Costs", "####B", "#1ACRE", "####C"])
    == ["1AC", "2AC", "2AC"]
  expect speakers_in(["###1NC", "####A", "Speaker: Ana", "####B"]) == ["", ""]
}

test "each speech stands for a speaker, in a Heading 1 or 2" {
  speech = each("1AC", "1NC", "2AC", "2NC", "1NR", "1AR", "2NR", "2AR")
  expect speakers_in(["{each("#", "##")}{speech} Smog", "####A"]) == [speech]
}

test "a speech holds until the next one, whoever is named in between" {
  expect places_in([
    "####A", "#1AC", "####B", "##Speaker: Ana", "####C", "#Notes", "#Speaker: Ben", "####D",
    "#2ac: Costs", "*e*",
  ]) == ["A//", "B//1AC", "C/Ana/1AC", "D/Ben/1AC", "/Ben/2AC"]
}

test "the same headings stand for speeches, with named speakers or without" {
  (top, speaker) = each(("Notes", "1AR"), ("#Speaker: Ana", "Ana"))
  expect places_in([top, "#1AR", "##2AC answers", "#1ACRE", "####A"]) == ["A/{speaker}/1AR"]
  expect places_in([top, "#Case", "##1AR", "###1NC #3", "####A"]) == ["A/{speaker}/1AR"]
}

test "where speakers are named, a claim that begins with a speech is still a claim" {
  expect places_in(["###Speaker: Ana", "{each("#", "##", "####")}1NC is old"])
    == ["1NC is old/Ana/"]
  expect places_in(["#Speaker: Ana", "#2AC", "##1NC is old", "##A"])
    == ["1NC is old/Ana/2AC", "A/Ana/2AC"]
  expect places_in(["#Speaker: Ana", "##~1NC is old~", "##A"]) == ["A/Ana/"]
  expect places_in(["##1NC is old", "##A"]) == ["A/1NC/1NC"]
}

test "a claim or a small heading doesn't start a speech" with scenarios {
  html = """
    <h1>Speaker: Ana</h1>
    <h3>2AC</h3>
    <h4>A diesel ban cleans the air</h4>
    <p>Li 24 (Mei Li, Urban Review)</p>
    <p><mark>A ban</mark> on diesel cars <mark>cut smog by a third</mark> in five years.</p>
    <h4>1NC evidence is old</h4>
    """

  expected = """
    SPEECHES

    In no speech: 2 cards, 19 words

    """

  expect_output("--only speeches --limit 1AC=6:00 case.html", [("case.html", html)], expected)
}

test "a comment on a speaker's heading doesn't make a new speaker" with scenarios {
  html = """
    <h1>1AC</h1>
    <h2>Speaker: Ana<sup><a href="#cmnt1">[a]</a></sup></h2>
    <h4>Bans work</h4>
    <p>Li 24</p>
    <p><mark>A ban cuts soot by half.</mark></p>
    <h2>Speaker: Ana</h2>
    <h4>Fares fall</h4>
    <p>Roy 23</p>
    <p><mark>Bus fares fell in every city.</mark></p>
    """

  expected = """
    SPEECHES

    1AC (Ana, case.html): 0:05 of 0:04, 0:01 over
       0:03  1. Bans work (10 words)
       0:05  2. Fares fall (10 words)
       Time runs out in card 2, before "fell in every city.".
       Cut 4 words, or read at 300 words a minute.

    """

  expect_report("--only speeches --pace Ana=240 --limit 1AC=0:04 case.html", html, expected)
}

table Comment  | html: Str {
  linked       | `<sup><a href="#cmnt1">[a]</a></sup>`
  styled       | "<span style='vertical-align:super'>[12]</span>"
  several      | "<sup>[b][c d]</sup>"
  low_brackets | "[<sup>e</sup>]"
  edited       | "<sup>[<del>]</del>f]</sup>"
}

test "wherever comments stand in a speaker's heading, the report is as it is without them" (
  comments: List<(u8, Comment)>,
  is_crossed_out: Bool,
) {
  parts = ["", "Speaker", ":", " ", "An", "a ", " Li", " "].map(part => {
    if is_crossed_out { "<s>{part}</s>" } else { "{part}" }
  })

  var commented = copy parts
  for (at, comment) in comments { commented[at % parts.size].add(comment.html) }
  for tag in ["h2", "h3", "h4", "h5"] {
    file = "<h1>1AC</h1><h2>Speaker: Ana Li</h2><h3>A</h3><h2>B</h2><{tag}>___</{tag}><h3>C</h3>"
    for part in Part.all {
      expect report_on(filled(file, commented.join("")), part)
        == report_on(filled(file, parts.join("")), part)
    }
  }
}

test "a speaker keeps any other brackets or raised text, and a claim keeps a comment's mark" {
  (html, name) = each(
    ("Ana [B]", "Ana [B]"),
    ("Ana<sup>2</sup>", "Ana2"),
    ("Ana<sup>[a</sup>", "Ana[a"),
    ("Ana [2<sup>nd</sup>]", "Ana [2nd]"),
    ("Ana [B<sup>[a]</sup>]", "Ana [B]"),
    ("Ana []", "Ana []"),
  )
  expect report_on("<h1>Speaker: {html}</h1><h4>A<sup>[b]</sup>", :script)
    == "READING SCRIPT\n\n== {name} ==\n\n1. A[b]\n"
}
