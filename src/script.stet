// Writes the reading script.
import ./cards { Card }
import ./glyphs { has_spoken, spoken_text }

// Cards are numbered from 1, through all of the files.
pub fn card_title(index: Size, card: Card) -> Text {
  "{index + 1}. {card.claim_text else "(no claim)"}"
}

fn card_script(index: Size, card: Card) -> Text {
  var text = "\n{card_title(index, card)}\n"
  if card.citation is some(citation) { text.add("   {citation}\n") }
  if has_spoken(card.passage) { text.add("   > {spoken_text(card.passage)}\n") }
  text
}

pub fn write(cards: [Card]) -> Text {
  var text = "READING SCRIPT\n"
  for index, card in cards {
    if index == 0 or card.speaker != cards[index - 1].speaker {
      text.add("\n== {card.speaker} ==\n")
    }

    text.add(card_script(index, card))
  }

  text
}
