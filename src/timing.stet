// Works out how long each speaker needs.
import unicode
import ./cards { Card }
import ./glyphs { Glyph, full_text, is_word_break, spoken_text, spoken_words, without_removed }

// Words per minute.
pub type Pace = Int where it >= 1, "has to be at least 1"

pub data Paces { usual: Pace, by_speaker: List<(Text, Pace)> = [] }

pub data SpeakerTime { speaker: Text, card_count: Int, word_count: Int, pace: Pace, seconds: Int }

pub fn is_same_speaker(a: Str, b: Str) -> Bool { unicode.name_key(a) == unicode.name_key(b) }

pub fn Paces.of_speaker(self, speaker: Str) -> Pace {
  @by_speaker.last_where(((name, _)) => is_same_speaker(name, speaker))?.1 else @usual
}

// Returns where the first word with a digit ends. With no such word, that's the citation's end.
fn date_end(citation: [Glyph]) -> Size {
  digit = citation.find_where(glyph => glyph.char.is_digit()) else return citation.size
  size = citation[digit..].find_where(glyph => is_word_break(glyph.char)) else return citation.size
  digit + size
}

// A debater reads a citation as far as its date, and after that only what's highlighted.
fn timed_citation(citation: [Glyph]) -> Text {
  end = date_end(citation)
  "{full_text(citation[..end])} {spoken_text(citation[end..])}"
}

// Returns all of a card that's timed, in reading order.
pub fn timed_text(card: Card) -> Text {
  citation = timed_citation(without_removed(card.citation))
  "{card.claim_text else ""} {citation} {spoken_text(card.passage)}"
}

pub fn word_count(card: Card) -> Int { spoken_words(timed_text(card)).size }

pub fn seconds_to_read(words: Int, pace: Pace) -> Int {
  // The time is the fewest whole seconds that are enough.
  claim result * pace >= words * 60 > (result - 1) * pace

  (words * 60).ceil_div(pace)
}

// The words of the cards whose speakers have one of these keys.
spec fn words_under(all_cards: [Card], keys: [Text]) -> Int {
  all_cards.filter(card => keys.has(unicode.name_key(card.speaker))).sum(card => word_count(card))
}

spec fn words_of(all_cards: [Card], speaker: Text) -> Int {
  all_cards.filter(card => is_same_speaker(card.speaker, speaker)).sum(card => word_count(card))
}

proof fn one_more_speaker(all_cards: [Card], keys: [Text], speaker: Text) {
  require every i in 0..keys.size { keys[i] != unicode.name_key(speaker) }
  claim words_under(all_cards, keys + [unicode.name_key(speaker)])
    == words_under(all_cards, keys) + words_of(all_cards, speaker)

  if all_cards.last() is some(last) {
    rest = all_cards[..all_cards.size - 1]
    more = keys + [unicode.name_key(speaker)]
    one_more_speaker(rest, keys, speaker)
    prove words_of(all_cards, speaker)
      == words_of(rest, speaker)
        + if is_same_speaker(last.speaker, speaker) { word_count(last) } else { 0 }
    prove words_under(all_cards, keys)
      == words_under(rest, keys)
        + if keys.has(unicode.name_key(last.speaker)) { word_count(last) } else { 0 }
    prove words_under(all_cards, more)
      == words_under(rest, more)
        + if more.has(unicode.name_key(last.speaker)) { word_count(last) } else { 0 }
  }
}

// Speakers come in the order in which they first read.
pub fn time_speakers(all_cards: [Card], paces: Paces) -> List<SpeakerTime> {
  // Every card's speaker has a time, which is enough for the words of all of that speaker's cards.
  claim every card in all_cards {
    any time in result { is_same_speaker(card.speaker, time.speaker) }
  }

  claim every time in result {
    time.word_count == all_cards
      .filter(card => is_same_speaker(card.speaker, time.speaker))
      .sum(card => word_count(card))
  }

  claim every time in result { time.seconds * time.pace >= time.word_count * 60 }

  // It's less than a second over, and is at a pace given for that speaker, or else the usual one.
  claim every time in result { (time.seconds - 1) * time.pace < time.word_count * 60 }
  claim every time in result {
    if any given in paces.by_speaker { is_same_speaker(given.0, time.speaker) } {
      any given in paces.by_speaker {
        is_same_speaker(given.0, time.speaker) and given.1 == time.pace
      }
    } else {
      time.pace == paces.usual
    }
  }

  // No speaker is listed twice.
  claim every i in 0..result.size {
    every j in 0..i { not is_same_speaker(result[i].speaker, result[j].speaker) }
  }

  // The table's words add up to those of all the cards.
  claim result.sum(time => time.word_count) == all_cards.sum(card => word_count(card))

  var times = List<SpeakerTime>()
  spec var keys: [Text] = []
  for at, first in all_cards {
    invariant keys.size == times.size
      and every i, time in times { keys[i] == unicode.name_key(time.speaker) }
    invariant every card in all_cards[..at] { keys.has(unicode.name_key(card.speaker)) }
    invariant every card in all_cards[..at] {
      any time in times { is_same_speaker(card.speaker, time.speaker) }
    }

    invariant times.sum(time => time.word_count) == words_under(all_cards, keys)

    speaker = first.speaker
    if times.any(time => is_same_speaker(speaker, time.speaker)) { continue }

    prove every i in 0..times.size { not is_same_speaker(speaker, times[i].speaker) }
    prove every i in 0..keys.size { keys[i] != unicode.name_key(speaker) } by {
      prove not is_same_speaker(speaker, times[i].speaker)
    }

    proof one_more_speaker(all_cards, keys, speaker)
    spec keys = keys + [unicode.name_key(speaker)]
    own = all_cards.filter(card => is_same_speaker(card.speaker, speaker))
    words = own.sum(card => word_count(card))
    pace = paces.of_speaker(speaker)
    seconds = seconds_to_read(words, pace)
    times.push(SpeakerTime { speaker, card_count: own.size, word_count: words, pace, seconds })
  }

  prove all_cards.filter(card => keys.has(unicode.name_key(card.speaker))) == all_cards
  times
}

pub fn clock_text(seconds: Int) -> Text { "{seconds / 60}:{(seconds % 60).zero_pad(2)}" }

pub fn write(times: [SpeakerTime]) -> Text {
  var rows: List<List<Text>> = [["Speaker", "Cards", "Words", "Words/min", "Time"]]
  for time in times {
    rows.push([
      time.speaker,
      "{time.card_count}",
      "{time.word_count}",
      "{time.pace}",
      clock_text(time.seconds),
    ])
  }

  "TIMING\n\n" + unicode.format_table(rows, [:left, :right, :right, :right, :right])
}
