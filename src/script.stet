// Writes the reading script.
import ./cards { Card }
import ./glyphs { full_text, has_spoken, spoken_text }

// Cards are numbered from 1, through all of the files.
pub fn card_title(index: Size, card: Card) -> Text {
  "{index + 1}. {card.claim_text else "(no claim)"}"
}

fn card_script(all_cards: [Card], index: Size) -> Text {
  require index < all_cards.size

  card = all_cards[index]
  var text = ""
  if index == 0 or card.speaker != all_cards[index - 1].speaker {
    text.add("\n== {card.speaker} ==\n")
  }

  text.add("\n{card_title(index, card)}\n")
  if not card.citation.is_empty() { text.add("   {full_text(card.citation)}\n") }
  if has_spoken(card.passage) { text.add("   > {spoken_text(card.passage)}\n") }
  text
}

pub fn write(all_cards: [Card]) -> Text {
  // Every card has one entry, in order, whatever it has in common with the others.
  claim if every index in 0..all_cards.size { card_script(all_cards, index) returns _ } {
    result.bytes
      == "READING SCRIPT\n".bytes
        + range_list(0, all_cards.size).flat_map(index => card_script(all_cards, index).bytes)
  }

  var text = "READING SCRIPT\n"
  for index in 0..all_cards.size { text.add(card_script(all_cards, index)) }
  text
}
