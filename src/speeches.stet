// Times each speech against its limit, card by card.
import unicode
import ./cards { Card }
import ./formats { Limit, Limits, SpeechName }
import ./glyphs { spoken_words }
import ./script
import ./timing {
  Pace, Paces, clock_text, is_same_speaker, seconds_to_read, timed_text, word_count,
}

// Two cards are in the same speech if they have the same key.
pub data SpeechKey { name: SpeechName, file: Text, speaker: Text }

// `index` is the card's position among the cards of all the files.
pub data TimedCard { index: Size, key: SpeechKey?, word_count: Int }

// All that one speaker reads under one speech's name in one file.
pub data Speech { name: SpeechName, cards: List<TimedCard>, pace: Pace, limit: Limit? }

pub data Round { speeches: List<Speech>, other_cards: List<TimedCard> }

fn speech_key(card: Card) -> SpeechKey? {
  SpeechKey { name: try card.speech, file: card.file, speaker: unicode.name_key(card.speaker) }
}

// Speeches tell speakers apart as the timing does.
pub proof fn keys_match(a: Card, b: Card) {
  claim speech_key(a)?.name == a.speech
  claim if a.speech is not none {
    (speech_key(a) == speech_key(b))
      == (a.speech == b.speech and a.file == b.file and is_same_speaker(a.speaker, b.speaker))
  }
}

fn total_words(cards: [TimedCard]) -> Int {
  claim result == words_in(cards)

  cards.sum(card => card.word_count)
}

spec fn words_in(cards: [TimedCard]) -> Int { cards.sum(card => card.word_count) }

spec fn count_in(cards: [TimedCard], index: Int) -> Int {
  cards.sum(card => if card.index == index { 1 } else { 0 })
}

fn time_cards(all_cards: [Card]) -> List<TimedCard> {
  claim result.size == all_cards.size
  claim every index, card in result {
    card.index == index
      and card.key == speech_key(all_cards[index])
      and card.word_count == word_count(all_cards[index])
  }

  claim words_in(result) == all_cards.sum(card => word_count(card))
  claim every index in 0..all_cards.size { count_in(result, index) == 1 }

  var timed = List<TimedCard>()
  for index, card in all_cards {
    timed.push(TimedCard { index, key: speech_key(card), word_count: word_count(card) })
  }

  timed
}

type Group = MapEntry<SpeechKey?, List<TimedCard>>

// The cards that are in no speech make one group, whose key is none.
fn group_cards(timed: [TimedCard]) -> List<Group> {
  claim every group in result {
    group.value.size > 0 and group.value == timed.filter(card => card.key == group.key)
  }

  claim result.sum(group => words_in(group.value)) == words_in(timed)
  claim every index in 0..timed.size {
    result.sum(group => count_in(group.value, index)) == count_in(timed, index)
  }

  groups = timed.group_by(card => card.key)
  proof sum_by_groups(timed, card => card.key, groups, card => card.word_count)
  prove every index in 0..timed.size {
    groups.entry_list().sum(group => count_in(group.value, index)) == count_in(timed, index)
  } by {
    sum_by_groups(timed, card => card.key, groups, card => if card.index == index { 1 } else { 0 })
  }

  groups.entry_list()
}

spec fn is_whole(speech: Speech, timed: [TimedCard]) -> Bool {
  first = speech.cards.first() else return false
  first.key?.name == speech.name and speech.cards == timed.filter(card => card.key == first.key)
}

// Speeches come in the order of their first cards.
pub fn time_speeches(all_cards: [Card], paces: Paces, limits: Limits) -> Round {
  // Every card is counted once, in one speech or in none, and the words add up to those of all
  // cards.
  claim every index in 0..all_cards.size {
    result.speeches.sum(speech => count_in(speech.cards, index))
        + count_in(result.other_cards, index)
      == 1
  }

  claim result.speeches.sum(speech => words_in(speech.cards)) + words_in(result.other_cards)
    == all_cards.sum(card => word_count(card))

  // A speech has just the cards with its key, its first card's pace, and the limit for its name.
  claim every speech in result.speeches { is_whole(speech, time_cards(all_cards)) }
  claim every speech in result.speeches {
    speech.cards.first() is some(first)
      and all_cards.get(first.index) is some(card)
      and speech.pace == paces.of_speaker(card.speaker)
      and speech.limit == limits.of_speech(speech.name)
  }

  claim every card in result.other_cards { card.key is none and time_cards(all_cards).has(card) }

  groups = group_cards(time_cards(all_cards))
  var speeches = List<Speech>(), other_cards = List<TimedCard>()
  for at, group in groups {
    invariant every index in 0..all_cards.size {
      speeches.sum(speech => count_in(speech.cards, index)) + count_in(other_cards, index)
        == groups[..at].sum(each => count_in(each.value, index))
    }

    invariant speeches.sum(speech => words_in(speech.cards)) + words_in(other_cards)
      == groups[..at].sum(each => words_in(each.value))

    cards = group.value
    if group.key?.name is some(name) {
      pace = paces.of_speaker(all_cards[cards[0].index].speaker)
      speeches.push(Speech { name, cards, pace, limit: limits.of_speech(name) })
    } else {
      other_cards += cards
    }
  }

  Round { speeches, other_cards }
}

// A pace has no upper bound, so the words that there's room for may not fit in an Int.
type Verdict = fits(room: i128) | overruns(cut: Int, needed_pace: Int)

spec fn can_read(words: Int, pace: Int, seconds: Int) -> Bool { words * 60 <= pace * seconds }

fn judge(words: Int, pace: Pace, limit: Limit) -> Verdict {
  require words >= 0

  // A speech fits just when all of it can be read in time, and its room is the most that it can
  // add.
  claim (result is :fits(_)) == can_read(words, pace, limit)
  claim if result is :fits(room) {
    can_read(words + room, pace, limit) and not can_read(words + room + 1, pace, limit)
  }

  // The cut and the pace each make it fit, and nothing less would.
  claim if result is :overruns(cut, needed_pace) {
    1 <= cut <= words
      and can_read(words - cut, pace, limit)
      and not can_read(words - cut + 1, pace, limit)
      and can_read(words, needed_pace, limit)
      and not can_read(words, needed_pace - 1, limit)
  }

  // The time that's printed is never on the other side of the limit.
  claim (result is :fits(_)) == (seconds_to_read(words, pace) <= limit)

  most_words = i128(pace) * limit / 60
  if words <= most_words { return :fits(room: most_words - words) }

  :overruns(cut: words - Int(most_words), needed_pace: (words * 60).ceil_div(limit))
}

// Returns the card that has the speech's word at this position, and how many of its words come
// before that one.
fn find_word(cards: [TimedCard], position: Int) -> (TimedCard, Int) {
  claim any at in 0..cards.size {
    cards[at] == result.0
      and words_in(cards[..at]) + result.1 == position
      and result.1 < result.0.word_count
  }

  var before = position
  for card in cards {
    if before < card.word_count { return (card, before) }
    before -= card.word_count
  }

  panic("the speech has a word at this position")
}

// Unlike with_noun, this puts no commas in the number.
fn counted(count: i128, noun: Str) -> Text { "{count} {noun}{if count == 1 { "" } else { "s" }}" }

fn title(name: SpeechName, first: Card) -> Text {
  is_unnamed =
    is_same_speaker(first.speaker, name.label) or is_same_speaker(first.speaker, first.file)
  "{name.label} ({if is_unnamed { "" } else { "{first.speaker}, " }}{first.file})"
}

fn card_lines(speech: Speech, all_cards: [Card], clock_width: Size) -> Text {
  var text = "", words = 0
  for card in speech.cards {
    words += card.word_count
    clock = clock_text(seconds_to_read(words, speech.pace)).pad_start(clock_width)
    card_title = script.card_title(card.index, all_cards[card.index])
    text.add("   {clock}  {card_title} ({counted(card.word_count, "word")})\n")
  }

  text
}

const max_quoted_words = 5

fn time_up_line(speech: Speech, all_cards: [Card], words_that_fit: Int) -> Text {
  (card, before) = find_word(speech.cards, words_that_fit)
  text = timed_text(all_cards[card.index])
  quote = spoken_words(text)[before..].first_items(max_quoted_words).join(" ")
  "   Time runs out in card {card.index + 1}, before \"{quote}\".\n"
}

fn speech_text(speech: Speech, all_cards: [Card]) -> Text {
  // What's printed is the verdict on all of the speech's words.
  claim if speech.limit is some(limit) {
    match judge(total_words(speech.cards), speech.pace, limit) {
      :fits(room) => result.contains(" to spare\n")
        and result.ends_with("   There's room for {counted(room, "word")}.\n")
      :overruns(cut, needed_pace) => result.contains(" over\n")
        and result.ends_with(
          "   Cut {counted(cut, "word")}, or read at {needed_pace} words a minute.\n"
        )
    }
  }

  words = total_words(speech.cards)
  seconds = seconds_to_read(words, speech.pace)
  clock = clock_text(seconds)
  opening = "{title(speech.name, all_cards[speech.cards[0].index])}: {clock}"
  lines = card_lines(speech, all_cards, clock.size)
  limit = speech.limit else return "{opening}, no limit\n{lines}"

  match judge(words, speech.pace, limit) {
    :fits(room) => "{opening} of {clock_text(limit)}, {clock_text(limit - seconds)} to spare\n"
      + lines
      + "   There's room for {counted(room, "word")}.\n"
    :overruns(cut, needed_pace) =>
      "{opening} of {clock_text(limit)}, {clock_text(seconds - limit)} over\n"
        + lines
        + time_up_line(speech, all_cards, words - cut)
        + "   Cut {counted(cut, "word")}, or read at {needed_pace} words a minute.\n"
  }
}

pub fn write(round: Round, all_cards: [Card]) -> Text {
  claim every speech in round.speeches { result.contains(speech_text(speech, all_cards)) }

  var text = "SPEECHES\n"
  for at, speech in round.speeches {
    invariant every done in round.speeches[..at] { text.contains(speech_text(done, all_cards)) }

    text.add("\n{speech_text(speech, all_cards)}")
  }

  others = round.other_cards
  if not others.is_empty() {
    text.add(
      "\nIn no speech: {counted(others.size, "card")}, {counted(total_words(others), "word")}\n"
    )
  }

  text
}
