import ./notation { starred }

// A card of so many words.
fn card_in(speech: SpeechName?, speaker: Str, file: Str, words: Size = 1) -> Card {
  Card { file, speaker, speech, claim_text: "a ".repeat(words).trim() }
}

fn lines_for(all_cards: [Card], paces: Paces = Paces { usual: 60 }) -> List<Text> {
  write(time_speeches(all_cards, paces, Limits {}), all_cards).lines()[2..].map(line => "{line}")
}

fn titles_for(all_cards: [Card]) -> List<Text> {
  lines_for(all_cards)
    .filter(line => line != "" and not line.starts_with(" "))
    .map(line => "{line.cut(':').0}")
}

test "a speech is one speaker's cards under one name in one file" {
  all_cards = [
    card_in(:second_negative, "ana", "a"),
    card_in(:first_negative, "Ana", "a"),
    card_in(none, "Ana", "a"),
    card_in(:second_negative, "Ben", "a"),
    card_in(:second_negative, "ANA", "a"),
    card_in(:second_negative, "Ana", "A"),
    card_in(none, "Ben", "A"),
  ]

  round = time_speeches(all_cards, Paces { usual: 60 }, Limits {})
  expect round.speeches.map(speech => speech.cards.map(card => card.index))
    == [[0, 4], [1], [3], [5]]
  expect round.other_cards.map(card => card.index) == [2, 6]
  expect titles_for(all_cards)
    == ["2NC (ana, a)", "1NC (Ana, a)", "2NC (Ben, a)", "2NC (Ana, A)", "In no speech"]
}

test "a speaker is left out if it's the speech's own name or the file's" {
  expect titles_for([card_in(:first_negative, each("1NC", "1nc", "a", "A"), "a")]) == ["1NC (a)"]
  expect titles_for([card_in(:first_negative, "2NC", "a")]) == ["1NC (2NC, a)"]
}

test "a card's time is that of the words so far, at its speaker's pace, and is right-aligned" {
  all_cards = [2, 0, 1, 67].map(words => card_in(:first_negative, "Ana", "a", words))
  lines = lines_for(all_cards, Paces { usual: 200, by_speaker: [("ana", 7)] })
  expect lines[1..4]
    == ["    0:18  1. a a (2 words)", "    0:18  2.  (0 words)", "    0:26  3. a (1 word)"]
  expect lines[4].starts_with("   10:00  4. a a")
}

test "the last line counts the cards that are in no speech" {
  expect lines_for([card_in(none, "Ana", "a")]) == ["In no speech: 1 card, 1 word"]
  expect lines_for([card_in(none, "Ana", "a", 999), card_in(none, "Ben", "b")])
    == ["In no speech: 2 cards, 1000 words"]
}

test judge {
  10, 200, 3  => :fits(room: 0)
  11, 200, 3  => :overruns(cut: 1, needed_pace: 220)
  38, 130, 10 => :overruns(cut: 17, needed_pace: 228)
  0, 1, 59    => :fits(room: 0)
  1, 1, 59    => :overruns(cut: 1, needed_pace: 2)
}

test "a speech that's a word too long is over, and one that fits exactly isn't" {
  exact = lines_for([card_in(:first_negative, "Ana", "a", 480)])
  expect exact[0] == "1NC (Ana, a): 8:00 of 8:00, 0:00 to spare"
  expect exact.last() == "   There's room for 0 words."

  long = lines_for([card_in(:first_negative, "Ana", "a", 481)])
  expect long[0] == "1NC (Ana, a): 8:01 of 8:00, 0:01 over"
  expect long.last() == "   Cut 1 word, or read at 61 words a minute."
}

test "the room is exact at the highest pace" {
  expect lines_for([card_in(:first_negative, "Ana", "a")], Paces { usual: Int.max_value() }).last()
    == "   There's room for 73786976294838206455 words."
}

test "time runs out at the first word that doesn't fit, and the quote stops with its card" {
  cited = Card {
    ..card_in(:first_negative, "Ana", "a", 0),
    claim_text: "Bans & taxes",
    citation: starred("Li ~09~ 19, a *chemist* at Yale"),
    passage: starred("*Smog—and* then\n*soot* un*safe*."),
  }

  (words_left, number, quote) = each(
    (0, 3, "Bans taxes Li 19, chemist"),
    (3, 3, "19, chemist Smog and soot"),
    (6, 3, "and soot safe"),
    (8, 3, "safe"),
    (9, 4, "a"),
  )
  all_cards = [
    card_in(:first_negative, "Ana", "a", 480 - words_left),
    card_in(:first_negative, "Ana", "a", 0),
    cited,
    card_in(:first_negative, "Ana", "a"),
  ]

  expect lines_for(all_cards)[5] == "   Time runs out in card {number}, before \"{quote}\"."
}
