import ./notation { starred }

// Each line is a paragraph, and a heading begins with a # for each level.
pub fn cards_in(lines: [Str]) -> List<Card> {
  paragraphs = lines.map(line => {
    text = line.trim_start_chars("#")
    level = line.size - text.size
    Paragraph { heading_level: if level > 0 { level } else { none }, glyphs: starred(text) }
  })

  find_cards("", paragraphs)
}

pub fn card_with(claim_text: Text?, citation: Text?, passage: Str) -> Card {
  Card { claim_text, citation: starred(citation else ""), passage: starred(passage) }
}

// Makes a card from its text as a file would, with a blank line between paragraphs.
pub fn card_from(body: Str) -> Card {
  heading = Paragraph { heading_level: 4, glyphs: starred("Claim") }
  paragraphs =
    body.split_text("\n\n").map(text => Paragraph { heading_level: none, glyphs: starred(text) })
  find_cards("", [heading] + paragraphs)[0]
}

test "a card runs from its claim to the next heading" {
  expect cards_in([
    "#Case", "notes", "####A", "Li 19", "*a*", "#####b", "###Block", "notes", "####B",
  ]) == [card_with("A", "Li 19", "*a*\nb"), card_with("B", none, "")]
}

test "in a file with no fourth-level headings, the smallest ones are the claims" {
  expect cards_in(["#Case", "##A", "Li 19", "*a*"]) == [card_with("A", "Li 19", "*a*")]
}

test "cards that share a claim stay apart" {
  expect cards_in(["####A", "Li 19", "*a*", "####A", "Li 19", "*b*"])
    == [card_with("A", "Li 19", "*a*"), card_with("A", "Li 19", "*b*")]
}

test "highlighted text with no claim is kept" {
  expect cards_in(["*a*", "###Block", "Li 19", "*b*", "####A"])
    == [card_with(none, none, "*a*"), card_with(none, "Li 19", "*b*"), card_with("A", none, "")]
}

fn speakers_in(lines: [Str]) -> List<Text> { cards_in(lines).map(each_card => each_card.speaker) }

test "a speaker reads until the next one is named" {
  expect speakers_in(["####A", "#Speaker: Ana", "##1AC", "####B", "####speaker : Ben", "####C"])
    == ["", "Ana", "Ben"]
}

test "a speaker's heading may be of any size" {
  hashes = "#".repeat(each(1..=6))
  expect cards_in(["{hashes}Speaker: Ana", "####A", "*a*", "{hashes}Speaker: Ben", "####B"]) == [
    Card { ..card_with("A", none, "*a*"), speaker: "Ana" },
    Card { ..card_with("B", none, ""), speaker: "Ben" },
  ]
}

test "without names, the largest headings that begin with a speech stand for speakers" {
  expect speakers_in(["#1ac—Smog", "####A", "#2AC", "##1NC Costs", "####B", "#1ACRE", "####C"])
    == ["1AC", "2AC", "2AC"]
  expect speakers_in(["###1NC", "####A", "Speaker: Ana", "####B"]) == ["", ""]
}

test "each speech stands for a speaker, in a Heading 1 or 2" {
  speech = each("1AC", "1NC", "2AC", "2NC", "1NR", "1AR", "2NR", "2AR")
  expect speakers_in(["{each("#", "##")}{speech} Smog", "####A"]) == [speech]
}

test "a heading with another label, or with no name, doesn't name a speaker" {
  heading = each("#Speaker:", "#Speakers: Ben", "#Topic: Smog")
  expect speakers_in(["#Speaker: Ana", heading, "####A"]) == ["Ana"]
}

// Gives each card as "claim/speaker/speech".
fn places_in(lines: [Str]) -> List<Text> {
  cards_in(lines)
    .map(each => "{each.claim_text else ""}/{each.speaker}/{each.speech?.label else ""}")
}

test "a speech holds until the next one, whoever is named in between" {
  expect places_in([
    "####A", "#1AC", "####B", "##Speaker: Ana", "####C", "#Notes", "#Speaker: Ben", "####D",
    "#2ac: Costs", "*e*",
  ]) == ["A//", "B//1AC", "C/Ana/1AC", "D/Ben/1AC", "/Ben/2AC"]
}

test "the same headings stand for speeches, with named speakers or without" {
  (top, speaker) = each(("Notes", "1AR"), ("#Speaker: Ana", "Ana"))
  expect places_in([top, "#1AR", "##2AC answers", "#1ACRE", "####A"]) == ["A/{speaker}/1AR"]
  expect places_in([top, "#Case", "##1AR", "###1NC #3", "####A"]) == ["A/{speaker}/1AR"]
}

test "where speakers are named, a claim that begins with a speech is still a claim" {
  expect places_in(["###Speaker: Ana", "{each("#", "##", "####")}1NC is old"])
    == ["1NC is old/Ana/"]
  expect places_in(["#Speaker: Ana", "#2AC", "##1NC is old", "##A"])
    == ["1NC is old/Ana/2AC", "A/Ana/2AC"]
  expect places_in(["#Speaker: Ana", "##~1NC is old~", "##A"]) == ["A/Ana/"]
  expect places_in(["##1NC is old", "##A"]) == ["A/1NC/1NC"]
}

table Line   | text: Str {
  section    | "##Section"
  claim_line | "####Claim"
  subtitle   | "#####*sub*title"
  citation   | "Li 19"
  joined     | "Li 19\n*one* two"
  passage    | "*three* four *five*"
}

test "whatever the layout, the passages have all that's highlighted, in order" (lines: List<Line>) {
  // With a claim at the usual level, a subtitle is never taken for one.
  texts = lines.map(line => line.text) + [Line.claim_line.text]
  written = texts.flat_map(text => starred(text)).filter(glyph => glyph.is_highlighted)
  expect cards_in(texts)
      .flat_map(each_card => each_card.passage.filter(glyph => glyph.is_highlighted))
    == written
}

test "a speaker's heading doesn't set the size of a claim" {
  expect cards_in(["####Speaker: Ana", "#####A", "Li 19", "*a*", "#####B", "Roy 21", "*b*"]) == [
    Card { ..card_with("A", "Li 19", "*a*"), speaker: "Ana" },
    Card { ..card_with("B", "Roy 21", "*b*"), speaker: "Ana" },
  ]
}

type Level = Int where 1 <= it <= 6

test "whatever the sizes of the headings, naming speakers changes no card's text" (
  claim_size: Level,
  speaker_sizes: List<Level?>,
) {
  var lines = List<Text>(), expected = List<Card>(), speaker = ""
  for index, speaker_size in speaker_sizes {
    if speaker_size is some(size) {
      speaker = "Ana {index}"
      lines.push("#".repeat(size) + "Speaker: {speaker}")
    }

    lines += ["#".repeat(claim_size) + "Same claim", "Li {index}", "*a*"]
    expected.push(Card { ..card_with("Same claim", "Li {index}", "*a*"), speaker })
  }

  expect cards_in(lines.map(line => line[..])) == expected
}

test "a heading with nothing left names no speaker and no speech" {
  expect places_in(["#~1AC~", "##~Speaker: Ben~", "####A"]) == ["A//"]
  expect places_in(["#Speaker: Ana", "#Speaker: ~Ben~", "####A"]) == ["A/Ana/"]

  // Nor does it decide whether speeches stand for speakers, or the size of their headings.
  expect places_in(["#~Speaker: Ben~", "#~1AC~", "##2AC", "####A"]) == ["A/2AC/2AC"]
}

test "a crossed-out speaker's heading ends a card, unless it's smaller than a claim" {
  expect cards_in(["####A", "*a*", "{each("#", "####")}~Speaker: Ben~", "*b*"])
    == [card_with("A", none, "*a*"), card_with(none, none, "*b*")]
  expect cards_in(["####A", "*a*", "#####~Speaker: Ben~", "*b*"])
    == [card_with("A", none, "*a*\n~Speaker: Ben~\n*b*")]
}

test "crossing out a speaker's heading doesn't make it set the size of a claim" {
  expect cards_in(["{each("####", "#####")}~Speaker: Ben~", "###A", "Li 19", "*a*"])
    == [card_with("A", "Li 19", "*a*")]
}
