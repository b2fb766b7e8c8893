// Times each speech, card by card.
import unicode
import ./cards { Card }
import ./formats { SpeechName }
import ./script
import ./timing { Pace, Paces, clock_text, is_same_speaker, seconds_to_read, word_count }

// `index` is the card's position among the cards of all the files.
pub data TimedCard { index: Size, word_count: Int }

// All that one speaker reads under one speech's name in one file.
pub data Speech { name: SpeechName, cards: List<TimedCard>, pace: Pace }

pub data Round { speeches: List<Speech>, other_cards: List<TimedCard> }

data SpeechKey { name: SpeechName, file: Text, speaker: Text }

fn speech_key(card: Card) -> SpeechKey? {
  SpeechKey { name: try card.speech, file: card.file, speaker: unicode.name_key(card.speaker) }
}

fn total_words(cards: [TimedCard]) -> Int { cards.sum(card => card.word_count) }

// Speeches come in the order of their first cards.
pub fn time_speeches(all_cards: [Card], paces: Paces) -> Round {
  var timed = List<TimedCard>()
  for index, card in all_cards {
    timed.push(TimedCard { index, word_count: word_count(card) })
  }

  var speeches = List<Speech>(), other_cards = List<TimedCard>()
  for key, cards in timed.group_by(card => speech_key(all_cards[card.index])) {
    if key?.name is some(name) {
      pace = paces.of_speaker(all_cards[cards[0].index].speaker)
      speeches.push(Speech { name, cards, pace })
    } else {
      other_cards = cards
    }
  }

  Round { speeches, other_cards }
}

// Unlike with_noun, this puts no commas in the number.
fn counted(count: Int, noun: Str) -> Text { "{count} {noun}{if count == 1 { "" } else { "s" }}" }

fn title(name: SpeechName, first: Card) -> Text {
  is_unnamed =
    is_same_speaker(first.speaker, name.label) or is_same_speaker(first.speaker, first.file)
  "{name.label} ({if is_unnamed { "" } else { "{first.speaker}, " }}{first.file})"
}

fn speech_text(speech: Speech, all_cards: [Card]) -> Text {
  total = clock_text(seconds_to_read(total_words(speech.cards), speech.pace))
  var text = "{title(speech.name, all_cards[speech.cards[0].index])}: {total}\n", words = 0
  for card in speech.cards {
    words += card.word_count
    clock = clock_text(seconds_to_read(words, speech.pace)).pad_start(total.size)
    card_title = script.card_title(card.index, all_cards[card.index])
    text.add("   {clock}  {card_title} ({counted(card.word_count, "word")})\n")
  }

  text
}

pub fn write(round: Round, all_cards: [Card]) -> Text {
  var text = "SPEECHES\n"
  for speech in round.speeches { text.add("\n{speech_text(speech, all_cards)}") }

  others = round.other_cards
  if not others.is_empty() {
    text.add(
      "\nIn no speech: {counted(others.size, "card")}, {counted(total_words(others), "word")}\n"
    )
  }

  text
}
