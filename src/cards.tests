import ./notation { marked, starred }

// Each line is a paragraph, and a heading begins with a # for each level.
fn cards_in(lines: [Str]) -> List<Card> {
  paragraphs = lines.map(line => {
    text = line.trim_start_chars("#")
    level = line.size - text.size
    Paragraph { heading_level: if level > 0 { level } else { none }, glyphs: starred(text) }
  })

  find_cards("", paragraphs)
}

fn card(claim_text: Text?, citation: Text?, passage: Str) -> Card {
  Card { claim_text, citation: starred(citation else ""), passage: starred(passage) }
}

test "a card runs from its claim to the next heading" {
  expect cards_in([
    "#Case", "notes", "####A", "Li 19", "*a*", "#####b", "###Block", "notes", "####B",
  ]) == [card("A", "Li 19", "*a*\nb"), card("B", none, "")]
}

test "in a file with no fourth-level headings, the smallest ones are the claims" {
  expect cards_in(["#Case", "##A", "Li 19", "*a*"]) == [card("A", "Li 19", "*a*")]
}

test "cards that share a claim stay apart" {
  expect cards_in(["####A", "Li 19", "*a*", "####A", "Li 19", "*b*"])
    == [card("A", "Li 19", "*a*"), card("A", "Li 19", "*b*")]
}

test "highlighted text with no claim is kept" {
  expect cards_in(["*a*", "###Block", "Li 19", "*b*", "####A"])
    == [card(none, none, "*a*"), card(none, "Li 19", "*b*"), card("A", none, "")]
}

test "a citation's author and date may be highlighted" {
  expect cards_in(["####A", "*Li et al. ’19*, a chemist", "*a*"])
    == [card("A", "*Li et al. ’19*, a chemist", "*a*")]
}

test "a name may have small words in it" {
  name = each("Li and Roy", "Li et al", "Li et al.,", "de Gaulle", "van Dam", "von Mises", "Li in")
  expect cards_in(["####A", "*{name} 19*"]) == [card("A", "*{name} 19*", "")]
}

test "a highlighted passage isn't taken for a citation, unless it opens with a number" {
  expect cards_in(["####A", "*China* won't", "*b*"]) == [card("A", none, "*China* won't\n*b*")]
  expect cards_in(["####A", "*China* won't\nby 2030"])
    == [card("A", none, "*China* won't\nby 2030")]
  expect cards_in(["####A", "*In 2019 it did* not *rise*", "*b*"])
    == [card("A", "*In 2019 it did* not *rise*", "*b*")]
}

test "words before a date are counted as they are for timing" {
  tenth = "*a* b c d e f g well-known & i 19"
  expect cards_in(["####A", tenth, "*b*"]) == [card("A", tenth, "*b*")]

  eleventh = "*a* b c d e f g h—i j 19"
  expect cards_in(["####A", eleventh, "*b*"]) == [card("A", none, "{eleventh}\n*b*")]
}

test "a line break may end a citation, or be inside it" {
  expect cards_in(["####A", "Li 19\nnot\n*a*"]) == [card("A", "Li 19", "not\n*a*")]
  expect cards_in(["####A", "Li 19\nNature", "*a*"]) == [card("A", "Li 19\nNature", "*a*")]
}

table Piece | text: Str {
  author    | "Li"
  lower     | "report"
  year      | "’21"
  symbol    | "&"  // It isn't a word.
}

type Sequel = nothing | next_line | next_paragraph
type Padding = Int where 0 <= it <= 11  // It brings a date near the tenth word.

test "a first line is the citation if it's unread, is names and a date, or has an early digit" (
  padding: Padding,
  pieces: List<(Piece, Bool)>,
  sequel: Sequel,
) {
  written = List.filled(padding, (Piece.lower, false)) + pieces + [(Piece.author, false)]
  line = written.map(((piece, is_highlighted)) => marked(piece.text, is_highlighted)).join(" ")

  highlighted = written.filter(each => each.1).map(each => each.0)
  words = written.map(each => each.0).filter(piece => piece != :symbol)
  is_citation = highlighted.is_empty()
    or (highlighted.has(:year) and not highlighted.has(:lower))
    or (words.first_items(10).has(:year) and sequel != :nothing)

  rest = "*trade stops war*"
  found = match sequel {
    :nothing => cards_in(["####A", line])
    :next_line => cards_in(["####A", "{line}\n{rest}"])
    :next_paragraph => cards_in(["####A", line, rest])
  }

  parts: List<Text> = if sequel == :nothing { [line] } else { [line, rest] }
  expect found
    == if is_citation {
      [card("A", line, parts[1..].join("\n"))]
    } else {
      [card("A", none, parts.join("\n"))]
    }
}

fn speakers_in(lines: [Str]) -> List<Text> { cards_in(lines).map(each_card => each_card.speaker) }

test "a speaker reads until the next one is named" {
  expect speakers_in(["####A", "#Speaker: Ana", "##1AC", "####B", "####speaker : Ben", "####C"])
    == ["", "Ana", "Ben"]
}

test "a speaker's heading may be of any size" {
  hashes = "#".repeat(each(1..=6))
  expect cards_in(["{hashes}Speaker: Ana", "####A", "*a*", "{hashes}Speaker: Ben", "####B"]) == [
    Card { ..card("A", none, "*a*"), speaker: "Ana" },
    Card { ..card("B", none, ""), speaker: "Ben" },
  ]
}

test "without names, the largest headings that begin with a speech stand for speakers" {
  expect speakers_in(["#1ac—Smog", "####A", "#2AC", "##1NC Costs", "####B", "#1ACRE", "####C"])
    == ["1AC", "2AC", "2AC"]
  expect speakers_in(["###1NC", "####A", "Speaker: Ana", "####B"]) == ["", ""]
}

test "each speech stands for a speaker, in a Heading 1 or 2" {
  speech = each("1AC", "1NC", "2AC", "2NC", "1NR", "1AR", "2NR", "2AR")
  expect speakers_in(["{each("#", "##")}{speech} Smog", "####A"]) == [speech]
}

test "a heading with another label, or with no name, doesn't name a speaker" {
  heading = each("#Speaker:", "#Speakers: Ben", "#Topic: Smog")
  expect speakers_in(["#Speaker: Ana", heading, "####A"]) == ["Ana"]
}

// Gives each card as "claim/speaker/speech".
fn places_in(lines: [Str]) -> List<Text> {
  cards_in(lines)
    .map(each => "{each.claim_text else ""}/{each.speaker}/{each.speech?.label else ""}")
}

test "a speech holds until the next one, whoever is named in between" {
  expect places_in([
    "####A", "#1AC", "####B", "##Speaker: Ana", "####C", "#Notes", "#Speaker: Ben", "####D",
    "#2ac: Costs", "*e*",
  ]) == ["A//", "B//1AC", "C/Ana/1AC", "D/Ben/1AC", "/Ben/2AC"]
}

test "the same headings stand for speeches, with named speakers or without" {
  (top, speaker) = each(("Notes", "1AR"), ("#Speaker: Ana", "Ana"))
  expect places_in([top, "#1AR", "##2AC answers", "#1ACRE", "####A"]) == ["A/{speaker}/1AR"]
  expect places_in([top, "#Case", "##1AR", "###1NC #3", "####A"]) == ["A/{speaker}/1AR"]
}

test "where speakers are named, a claim that begins with a speech is still a claim" {
  expect places_in(["###Speaker: Ana", "{each("#", "##", "####")}1NC is old"])
    == ["1NC is old/Ana/"]
  expect places_in(["#Speaker: Ana", "#2AC", "##1NC is old", "##A"])
    == ["1NC is old/Ana/2AC", "A/Ana/2AC"]
  expect places_in(["#Speaker: Ana", "##~1NC is old~", "##A"]) == ["A/Ana/"]
  expect places_in(["##1NC is old", "##A"]) == ["A/1NC/1NC"]
}

table Line   | text: Str {
  section    | "##Section"
  claim_line | "####Claim"
  subtitle   | "#####*sub*title"
  citation   | "Li 19"
  joined     | "Li 19\n*one* two"
  passage    | "*three* four *five*"
}

test "whatever the layout, the passages have all that's highlighted, in order" (lines: List<Line>) {
  // With a claim at the usual level, a subtitle is never taken for one.
  texts = lines.map(line => line.text) + [Line.claim_line.text]
  written = texts.flat_map(text => starred(text)).filter(glyph => glyph.is_highlighted)
  expect cards_in(texts)
      .flat_map(each_card => each_card.passage.filter(glyph => glyph.is_highlighted))
    == written
}

test "a speaker's heading doesn't set the size of a claim" {
  expect cards_in(["####Speaker: Ana", "#####A", "Li 19", "*a*", "#####B", "Roy 21", "*b*"]) == [
    Card { ..card("A", "Li 19", "*a*"), speaker: "Ana" },
    Card { ..card("B", "Roy 21", "*b*"), speaker: "Ana" },
  ]
}

type Level = Int where 1 <= it <= 6

test "whatever the sizes of the headings, naming speakers changes no card's text" (
  claim_size: Level,
  speaker_sizes: List<Level?>,
) {
  var lines = List<Text>(), expected = List<Card>(), speaker = ""
  for index, speaker_size in speaker_sizes {
    if speaker_size is some(size) {
      speaker = "Ana {index}"
      lines.push("#".repeat(size) + "Speaker: {speaker}")
    }

    lines += ["#".repeat(claim_size) + "Same claim", "Li {index}", "*a*"]
    expected.push(Card { ..card("Same claim", "Li {index}", "*a*"), speaker })
  }

  expect cards_in(lines.map(line => line[..])) == expected
}

test "a heading with nothing left names no speaker and no speech" {
  expect places_in(["#~1AC~", "##~Speaker: Ben~", "####A"]) == ["A//"]
  expect places_in(["#Speaker: Ana", "#Speaker: ~Ben~", "####A"]) == ["A/Ana/"]

  // Nor does it decide whether speeches stand for speakers, or the size of their headings.
  expect places_in(["#~Speaker: Ben~", "#~1AC~", "##2AC", "####A"]) == ["A/2AC/2AC"]
}

test "a crossed-out speaker's heading ends a card, unless it's smaller than a claim" {
  expect cards_in(["####A", "*a*", "{each("#", "####")}~Speaker: Ben~", "*b*"])
    == [card("A", none, "*a*"), card(none, none, "*b*")]
  expect cards_in(["####A", "*a*", "#####~Speaker: Ben~", "*b*"])
    == [card("A", none, "*a*\n~Speaker: Ben~\n*b*")]
}

test "crossing out a speaker's heading doesn't make it set the size of a claim" {
  expect cards_in(["{each("####", "#####")}~Speaker: Ben~", "###A", "Li 19", "*a*"])
    == [card("A", "Li 19", "*a*")]
}
