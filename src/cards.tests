import ./notation { starred }

// Each line is a paragraph, and a heading begins with a # for each level.
pub fn cards_in(lines: [Str]) -> List<Card> {
  paragraphs = lines.map(line => {
    text = line.trim_start_chars("#")
    level = line.size - text.size
    Paragraph { heading_level: if level > 0 { level } else { none }, glyphs: starred(text) }
  })

  find_cards("", paragraphs)
}

pub fn card_with(claim_text: Text?, citation: Text?, passage: Str) -> Card {
  Card { claim_text, citation: starred(citation else ""), passage: starred(passage) }
}

// Makes a card from its text as a file would, with a blank line between paragraphs.
pub fn card_from(body: Str) -> Card {
  heading = Paragraph { heading_level: 4, glyphs: starred("Claim") }
  paragraphs =
    body.split_text("\n\n").map(text => Paragraph { heading_level: none, glyphs: starred(text) })
  find_cards("", [heading] + paragraphs)[0]
}

test "a card runs from its claim to the next heading" {
  expect cards_in([
    "#Case", "notes", "####A", "Li 19", "*a*", "#####b", "###Block", "notes", "####B",
  ]) == [card_with("A", "Li 19", "*a*\nb"), card_with("B", none, "")]
}

test "in a file with no fourth-level headings, the smallest ones are the claims" {
  expect cards_in(["#Case", "##A", "Li 19", "*a*"]) == [card_with("A", "Li 19", "*a*")]
}

test "cards that share a claim stay apart" {
  expect cards_in(["####A", "Li 19", "*a*", "####A", "Li 19", "*b*"])
    == [card_with("A", "Li 19", "*a*"), card_with("A", "Li 19", "*b*")]
}

test "highlighted text with no claim is kept" {
  expect cards_in(["*a*", "###Block", "Li 19", "*b*", "####A"])
    == [card_with(none, none, "*a*"), card_with(none, "Li 19", "*b*"), card_with("A", none, "")]
}

table Line   | text: Str {
  section    | "##Section"
  claim_line | "####Claim"
  subtitle   | "#####*sub*title"
  citation   | "Li 19"
  joined     | "Li 19\n*one* two"
  passage    | "*three* four *five*"
}

test "whatever the layout, the passages have all that's highlighted, in order" (lines: List<Line>) {
  // With a claim at the usual level, a subtitle is never taken for one.
  texts = lines.map(line => line.text) + [Line.claim_line.text]
  written = texts.flat_map(text => starred(text)).filter(glyph => glyph.is_highlighted)
  expect cards_in(texts)
      .flat_map(each_card => each_card.passage.filter(glyph => glyph.is_highlighted))
    == written
}
