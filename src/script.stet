// Writes the reading script.
import ./cards { Card }
import ./glyphs {
  full_text, has_spoken, is_read, spoken_line, spoken_text, whole_line, without_removed,
}

pub spec fn title_of(index: Int, card: Card) -> [u8] {
  "{index + 1}. ".bytes
    + if card.claim_text is some(text) { text.bytes } else { "(no claim)".bytes }
}

// Cards are numbered from 1, through all of the files.
pub fn card_title(index: Size, card: Card) -> Text {
  claim result.bytes == title_of(index, card)

  "{index + 1}. {card.claim_text else "(no claim)"}"
}

// A card's own claim, then what's left of its citation, and then what's highlighted in its passage.
spec fn entry_of(index: Int, card: Card) -> [u8] {
  remaining = without_removed(card.citation)
  citation = if remaining.size > 0 { "   ".bytes + whole_line(remaining) + "\n".bytes } else { [] }

  is_read_from = any glyph in card.passage { is_read(glyph) }
  reading = if is_read_from { "   > ".bytes + spoken_line(card.passage) + "\n".bytes } else { [] }
  "\n".bytes + title_of(index, card) + "\n".bytes + citation + reading
}

spec fn speaker_banner(all_cards: [Card], index: Int) -> [u8] {
  card = all_cards.get(index) else return []
  if all_cards.get(index - 1) is some(before) and before.speaker == card.speaker { return [] }
  "\n== {card.speaker} ==\n".bytes
}

pub spec fn script_of(all_cards: [Card]) -> [u8] {
  "READING SCRIPT\n".bytes + range_list(0, all_cards.size)
    .flat_map(index => speaker_banner(all_cards, index) + entry_of(index, all_cards[index]))
}

fn card_script(all_cards: [Card], index: Size) -> Text {
  require index < all_cards.size
  claim result.bytes == speaker_banner(all_cards, index) + entry_of(index, all_cards[index])

  card = all_cards[index]
  var text = ""
  if index == 0 or card.speaker != all_cards[index - 1].speaker {
    text.add("\n== {card.speaker} ==\n")
  }

  text.add("\n{card_title(index, card)}\n")
  citation = without_removed(card.citation)
  if not citation.is_empty() { text.add("   {full_text(citation)}\n") }
  if has_spoken(card.passage) { text.add("   > {spoken_text(card.passage)}\n") }
  text
}

pub fn write(all_cards: [Card]) -> Text {
  // Every card has one entry, in order, whatever it has in common with the others.
  claim result.bytes == script_of(all_cards)

  var text = "READING SCRIPT\n"
  for index in 0..all_cards.size { text.add(card_script(all_cards, index)) }
  text
}
