// Groups a document's paragraphs into cards. Each section with a claim or highlighted text makes
// one, for the last speaker and speech that were named above it.
import ./body_text { text_of }
import ./citations { SplitBody, split_body }
import ./document { Paragraph }
import ./formats { SpeechName }
import ./glyphs { Glyph, has_spoken, line_break, read_glyphs }
import ./sections { Layout, Section, read_in_section, read_outside_headings, split_sections }

// A claim with nothing under it is the debater's own argument, which is read too.
pub data Card {
  file: Text = "",
  speaker: Text = "",
  speech: SpeechName? = none,
  claim_text: Text? = none,
  citation: List<Glyph> = [],
  // Where the break before the citation's second line is, if it has one.
  second_line_at: Size? = none,
  passage: List<Glyph> = [],  // There's a '\n' between its paragraphs.
}

// Claims use this and not `whole_text`, so that one slip can't change both them and the code.
pub spec fn text_of_card(card: Card) -> [Glyph] { card.citation + [line_break] + card.passage }

// Returns the citation and the passage as one text, with a line break between them.
pub fn Card.whole_text(self) -> List<Glyph> {
  claim result == text_of_card(self)

  @citation + [line_break] + @passage
}

pub fn Card.passage_start(self) -> Int {
  claim 0 <= result <= text_of_card(self).size and text_of_card(self)[result..] == @passage

  @citation.size + 1
}

// The text is the citation and then the passage. Only a line break between them is in neither.
spec fn is_split_of(card: Card, text: [Glyph]) -> Bool {
  size = card.citation.size
  if size == 0 { return card.passage == text }

  card.citation.is_prefix_of(text)
    and if size == text.size {
      card.passage.size == 0
    } else {
      text[size].char == '\n' and card.passage == text[size + 1..]
    }
}

spec fn read_in(card: Card) -> [Glyph] { read_glyphs(card.citation) + read_glyphs(card.passage) }

fn make_card(
  file: Str,
  speaker: Str,
  speech: SpeechName?,
  claim_text: Text?,
  body: [Paragraph],
) -> Card {
  claim result.file == file and result.speaker == speaker and result.speech == speech
  claim result.claim_text == claim_text
  claim is_split_of(result, text_of(body))
  claim read_in(result) == body.flat_map(paragraph => read_glyphs(paragraph.glyphs))

  // The claims of `split_body`, on where a citation ends, hold of the card too.
  claim result.citation == split_body(body).citation
    and result.second_line_at == split_body(body).second_line_at

  SplitBody { citation, second_line_at, passage } = split_body(body)
  Card { file, speaker, speech, claim_text, citation, second_line_at, passage }
}

// The last speaker that these sections name.
spec fn speaker_after(sections: [Section], file: [u8]) -> [u8] {
  last = sections.last() else return file
  match last.heading {
    :speaker(name) => name.bytes
    :speech(name, true) => name.label.bytes
    else => speaker_after(sections[..sections.size - 1], file)
  }
}

// The last speech that these sections name.
spec fn speech_after(sections: [Section]) -> SpeechName? {
  last = try sections.last()
  if last.heading is :speech(name, _) { name } else { speech_after(sections[..sections.size - 1]) }
}

// In order, there's one card for each section that has a claim or any highlighted text.
spec fn are_cards_of(cards: [Card], sections: [Section], file: [u8]) -> Bool {
  section = sections.last() else return cards.size == 0
  earlier = sections[..sections.size - 1]
  if section.heading is not :card_claim(_) and read_in_section(section).size == 0 {
    return are_cards_of(cards, earlier, file)
  }

  card = cards.last() else return false
  card.file.bytes == file
    and card.speaker.bytes == speaker_after(sections, file)
    and card.speech == speech_after(sections)
    and (if section.heading is :card_claim(text) {
      card.claim_text == text
    } else {
      card.claim_text is none
    })
    and is_split_of(card, text_of(section.body))
    and are_cards_of(cards[..cards.size - 1], earlier, file)
}

fn cards_of(file: Str, sections: [Section]) -> List<Card> {
  claim are_cards_of(result, sections, file)
  claim result.flat_map(card => read_in(card))
    == sections.flat_map(section => read_in_section(section))

  var cards = List<Card>(), speaker: Text = file, speech: SpeechName? = none
  for at, section in sections {
    invariant are_cards_of(cards, sections[..at], file)
    invariant speaker.bytes == speaker_after(sections[..at], file)
    invariant speech == speech_after(sections[..at])
    invariant cards.flat_map(card => read_in(card))
      == sections[..at].flat_map(section => read_in_section(section))

    if section.heading is :speaker(name) { speaker = name }
    if section.heading is :speech(name, is_speaker) {
      speech = name
      if is_speaker { speaker = name.label }
    }

    claim_text: Text? = if section.heading is :card_claim(text) { text } else { none }
    if claim_text is not none or section.body.any(paragraph => has_spoken(paragraph.glyphs)) {
      cards.push(make_card(file, speaker, speech, claim_text, section.body))
    }
  }

  cards
}

// Highlighted text that has no claim above it still makes a card, so that it isn't lost. Until a
// heading names a speaker, the file's name stands for one.
pub fn find_cards(file: Str, paragraphs: [Paragraph]) -> List<Card> {
  // Each section with a claim or highlighted text is one card, with that section's claim, speaker,
  // speech and text.
  claim are_cards_of(result, split_sections(paragraphs, Layout.of(paragraphs)), file)

  // No highlighted character outside a heading is lost, doubled or moved, and none is added.
  claim result.flat_map(card => read_in(card))
    == read_outside_headings(paragraphs, Layout.of(paragraphs))

  cards_of(file, split_sections(paragraphs, Layout.of(paragraphs)))
}
