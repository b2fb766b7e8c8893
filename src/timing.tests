import server/scenarios { CommandResult, run_command }
import ./main { refusal, with_tool }
import ./notation { marked, starred }

fn citation_word_count(citation: [Glyph]) -> Int { word_count(Card { citation }) }

expect citation_word_count(starred("Li ’19 (Mei Li, “Smog,” Nature, 4 May)")) == 2
expect citation_word_count(starred("Mei Li, no date")) == 4
expect citation_word_count(starred("*Li* 20*19*b, *prof*essor at *U*C*LA*")) == 4

test "a card's words are its claim, its author and date, and what's highlighted" {
  passage = starred("*It will* not *cut* any *smog*.")
  expect word_count(Card {
    claim_text: "Bans work",
    citation: starred("Li 19, a chemist"),
    passage,
  }) == 8
}

test "what's highlighted after a citation's date is timed" {
  expect word_count(Card { citation: starred("*Li 24* (Mei Li, *Yale*)") }) == 3
}

table Piece | text: Str    | is_word: Bool {
  author    | "Éire"       | true
  compound  | "well-known" | true
  year      | "’19,"       | true
  symbol    | "&"          | false
}

table Gap | text: Str {
  space   | " "
  line    | "\n"
  dash    | "—"
}

// Each piece is highlighted or not, and has a gap after it.
type Written = List<(Piece, Bool, Gap)>

fn with_gaps(written: Written) -> Text {
  written
    .map(((piece, is_highlighted, gap)) => marked(piece.text, is_highlighted) + gap.text)
    .join("")
}

test "each highlighted word is timed once, and so is the rest of a citation up to its date" (
  citation: Written,
  passage: Written,
) {
  var expected = 0, is_past_date = false
  for (piece, is_highlighted, _) in citation {
    if piece.is_word and (is_highlighted or not is_past_date) { expected += 1 }
    if piece == :year { is_past_date = true }
  }

  expected += passage.count(((piece, is_highlighted, _)) => piece.is_word and is_highlighted)
  expect word_count(Card {
    citation: starred(with_gaps(citation)),
    passage: starred(with_gaps(passage)),
  }) == expected
}

expect seconds_to_read(200, 200) == 60 and seconds_to_read(201, 200) == 61
expect seconds_to_read(0, 1) == 0 and seconds_to_read(1, Int.max_value()) == 1
expect clock_text(5) == "0:05" and clock_text(3_661) == "61:01"

expect is_same_speaker("Zoë", "ZOË") and not is_same_speaker("Zoë", "Zoe")

table Name | text: Str | person: Str {
  ana      | "Ana"     | "ana"
  loud_ana | "ANA"     | "ana"
  ben      | "Ben"     | "ben"
}

test "each card is timed once, for its own speaker, at that speaker's pace" (
  turns: List<(Name, u8)>,
) {
  all_cards =
    turns.map(((name, size)) => Card { speaker: name.text, claim_text: "a ".repeat(size) })
  times = time_speakers(all_cards, Paces { usual: 60, by_speaker: [("Ben", 5), ("ben", 30)] })
  expect times.sum(time => time.card_count) == turns.size

  for time in times {
    own = turns.filter(((name, _)) => name.person == time.speaker.lower_ascii())
    words = own.sum(((_, size)) => Int(size))
    expect time.card_count == own.size and time.word_count == words
    expect time.seconds == if time.speaker == "Ben" { words * 2 } else { words }
  }
}

test "each speaker is timed" with scenarios {
  expected = """
    TIMING

    Speaker  Cards  Words  Words/min  Time
    Ana          2     14         10  1:24
    b.html       1      8        100  0:05

    """

  with_tool(() => {
    expect run_command("--only timing --wpm 100 --pace ana=10 a.html b.html")
      == CommandResult { stdout: expected }
  })
}

test "a pace has to be positive, and for someone who speaks" with scenarios {
  with_tool(() => {
    expect run_command("--pace Anna=300 a.html") == refusal("--pace: no speaker is named Anna")
    expect run_command("--pace Ana=0 a.html").exit_code == 2
    expect run_command("--wpm 0 a.html").exit_code == 2
  })
}
