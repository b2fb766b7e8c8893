import server/scenarios { CommandResult, run_command, write_file }
import ./document
import ./formats { Override }
import ./main { expect_output, first_file, with_tool }
import ./notation { starred }

// A card of so many words.
fn card_in(speech: SpeechName?, speaker: Str, file: Str, words: Size = 1) -> Card {
  Card { file, speaker, speech, claim_text: "a ".repeat(words).trim() }
}

fn lines_for(all_cards: [Card], paces: Paces = Paces { usual: 60 }) -> List<Text> {
  write(time_speeches(all_cards, paces, Limits {}), all_cards).lines()[2..].map(line => "{line}")
}

fn titles_for(all_cards: [Card]) -> List<Text> {
  lines_for(all_cards)
    .filter(line => line != "" and not line.starts_with(" "))
    .map(line => "{line.cut(':').0}")
}

test "a speech is one speaker's cards under one name in one file" {
  all_cards = [
    card_in(:second_negative, "ana", "a"),
    card_in(:first_negative, "Ana", "a"),
    card_in(none, "Ana", "a"),
    card_in(:second_negative, "Ben", "a"),
    card_in(:second_negative, "ANA", "a"),
    card_in(:second_negative, "Ana", "A"),
    card_in(none, "Ben", "A"),
  ]

  round = time_speeches(all_cards, Paces { usual: 60 }, Limits {})
  expect round.speeches.map(speech => speech.cards.map(card => card.index))
    == [[0, 4], [1], [3], [5]]
  expect round.other_cards.map(card => card.index) == [2, 6]
  expect titles_for(all_cards)
    == ["2NC (ana, a)", "1NC (Ana, a)", "2NC (Ben, a)", "2NC (Ana, A)", "In no speech"]
}

test "a speaker is left out if it's the speech's own name or the file's" {
  expect titles_for([card_in(:first_negative, each("1NC", "1nc", "a", "A"), "a")]) == ["1NC (a)"]
  expect titles_for([card_in(:first_negative, "2NC", "a")]) == ["1NC (2NC, a)"]
}

test "a card's time is that of the words so far, at its speaker's pace, and is right-aligned" {
  all_cards = [2, 0, 1, 67].map(words => card_in(:first_negative, "Ana", "a", words))
  lines = lines_for(all_cards, Paces { usual: 200, by_speaker: [("ana", 7)] })
  expect lines[1..4]
    == ["    0:18  1. a a (2 words)", "    0:18  2.  (0 words)", "    0:26  3. a (1 word)"]
  expect lines[4].starts_with("   10:00  4. a a")
}

test "the last line counts the cards that are in no speech" {
  expect lines_for([card_in(none, "Ana", "a")]) == ["In no speech: 1 card, 1 word"]
  expect lines_for([card_in(none, "Ana", "a", 999), card_in(none, "Ben", "b")])
    == ["In no speech: 2 cards, 1000 words"]
}

test judge {
  10, 200, 3  => :fits(room: 0)
  11, 200, 3  => :overruns(cut: 1, needed_pace: 220)
  38, 130, 10 => :overruns(cut: 17, needed_pace: 228)
  0, 1, 59    => :fits(room: 0)
  1, 1, 59    => :overruns(cut: 1, needed_pace: 2)
}

test "a speech that's a word too long is over, and one that fits exactly isn't" {
  exact = lines_for([card_in(:first_negative, "Ana", "a", 480)])
  expect exact[0] == "1NC (Ana, a): 8:00 of 8:00, 0:00 to spare"
  expect exact.last() == "   There's room for 0 words."

  long = lines_for([card_in(:first_negative, "Ana", "a", 481)])
  expect long[0] == "1NC (Ana, a): 8:01 of 8:00, 0:01 over"
  expect long.last() == "   Cut 1 word, or read at 61 words a minute."
}

test "the room is exact at the highest pace" {
  expect lines_for([card_in(:first_negative, "Ana", "a")], Paces { usual: Int.max_value() }).last()
    == "   There's room for 73786976294838206455 words."
}

test "time runs out at the first word that doesn't fit, and the quote stops with its card" {
  cited = Card {
    ..card_in(:first_negative, "Ana", "a", 0),
    claim_text: "Bans & taxes",
    citation: starred("Li ~09~ 19, a *chemist* at Yale"),
    passage: starred("*Smog—and* then\n*soot* un*safe*."),
  }

  (words_left, number, quote) = each(
    (0, 3, "Bans taxes Li 19, chemist"),
    (3, 3, "19, chemist Smog and soot"),
    (6, 3, "and soot safe"),
    (8, 3, "safe"),
    (9, 4, "a"),
  )
  all_cards = [
    card_in(:first_negative, "Ana", "a", 480 - words_left),
    card_in(:first_negative, "Ana", "a", 0),
    cited,
    card_in(:first_negative, "Ana", "a"),
  ]

  expect lines_for(all_cards)[5] == "   Time runs out in card {number}, before \"{quote}\"."
}

test "each of a speaker's speeches is timed against its limit" with scenarios {
  html = """
    <h1>Speaker: Ana</h1>
    <h2>1AC: Smog</h2>
    <h4>A diesel ban cleans the air</h4>
    <p>Li 24 (Mei Li, Urban Review)</p>
    <p><mark>A ban</mark> on diesel cars <mark>cut smog by a third</mark> in five years.</p>
    <h4>It costs no jobs</h4>
    <p>Roy 23 (Sam Roy, economist)</p>
    <p>In most cities, <mark>employment held steady through the first two years</mark> of the ban.</p>
    <h1>Speaker: Ben</h1>
    <h2>2AC</h2>
    <h4>Children gain most</h4>
    <p>Ng 22 (Al Ng, doctor)</p>
    <p><mark>Asthma fell</mark> sharply <mark>in schools</mark>.</p>
    <h1>Speaker: Ana</h1>
    <h2>1AR</h2>
    <h4>Extend our evidence</h4>
    """

  expected = """
    READING SCRIPT

    == Ana ==

    1. A diesel ban cleans the air
       Li 24 (Mei Li, Urban Review)
       > A ban cut smog by a third

    2. It costs no jobs
       Roy 23 (Sam Roy, economist)
       > employment held steady through the first two years

    == Ben ==

    3. Children gain most
       Ng 22 (Al Ng, doctor)
       > Asthma fell in schools

    == Ana ==

    4. Extend our evidence

    TIMING

    Speaker  Cards  Words  Words/min  Time
    Ana          3     32        200  0:10
    Ben          1      9        200  0:03

    SPEECHES

    1AC (Ana, aff.html): 0:09 of 8:00, 7:51 to spare
       0:05  1. A diesel ban cleans the air (15 words)
       0:09  2. It costs no jobs (14 words)
       There's room for 1571 words.

    2AC (Ben, aff.html): 0:03 of 8:00, 7:57 to spare
       0:03  3. Children gain most (9 words)
       There's room for 1591 words.

    1AR (Ana, aff.html): 0:01 of 5:00, 4:59 to spare
       0:01  4. Extend our evidence (3 words)
       There's room for 997 words.

    CARDS TO REVIEW: 0 of 4

    """

  expect_output("aff.html", [("aff.html", html)], expected)
}

test "a speech may have several headings, but only one file" with scenarios {
  first = """
    <h4>Extend our evidence</h4>
    <h2>1ac: Smog</h2>
    <h4>A diesel ban cleans the air</h4>
    <p>Li 24 (Mei Li, Urban Review)</p>
    <p><mark>A ban</mark> on diesel cars <mark>cut smog by a third</mark> in five years.</p>
    <h2>2AC</h2>
    <h3>1NC #3</h3>
    <h4>It costs no jobs</h4>
    <p>Roy 23 (Sam Roy, economist)</p>
    <p>In most cities, <mark>employment held steady through the first two years</mark> of the ban.</p>
    <h2>1AC: Health</h2>
    <h4>Children gain most</h4>
    <p>Ng 22 (Al Ng, doctor)</p>
    <p><mark>Asthma fell</mark> sharply <mark>in schools</mark>.</p>
    """

  second = """
    <h4>Children gain most</h4>
    <p>Ng 22 (Al Ng, doctor)</p>
    <p><mark>Asthma fell</mark> sharply <mark>in schools</mark>.</p>
    <h1>1AC</h1>
    <h2>2AC answers</h2>
    <h4>It costs no jobs</h4>
    <p>Roy 23 (Sam Roy, economist)</p>
    <p>In most cities, <mark>employment held steady through the first two years</mark> of the ban.</p>
    <h1>1AR</h1>
    <h1>2AR</h1>
    <h4>Extend our evidence</h4>
    """

  expected = """
    SPEECHES

    1AC (a.html): 0:08 of 9:00, 8:52 to spare
       0:05  2. A diesel ban cleans the air (15 words)
       0:08  4. Children gain most (9 words)
       There's room for 1776 words.

    2AC (a.html): 0:05 of 9:00, 8:55 to spare
       0:05  3. It costs no jobs (14 words)
       There's room for 1786 words.

    1AC (b.html): 0:05 of 9:00, 8:55 to spare
       0:05  6. It costs no jobs (14 words)
       There's room for 1786 words.

    2AR (b.html): 0:01 of 6:00, 5:59 to spare
       0:01  7. Extend our evidence (3 words)
       There's room for 1197 words.

    In no speech: 2 cards, 12 words

    """

  expect_output(
    "--only speeches --format college a.html b.html",
    [("a.html", first), ("b.html", second)],
    expected,
  )
}

test "speakers who share a speech's name are timed apart" with scenarios {
  html = """
    <h1>1AC</h1>
    <h4>Extend our evidence</h4>
    <h2>Speaker: Ana</h2>
    <h4>Smog is <del>not</del> deadly</h4>
    <p><mark>Li</mark> <del>19</del> 24 (Mei Li, <mark>professor</mark> at Yale)</p>
    <p><mark>Smog—and soot</mark> also <mark>kills thousands</mark>.</p>
    <h2>Speaker: Cy</h2>
    <h4>Children gain most</h4>
    <p>Ng 22 (Al Ng, doctor)</p>
    <p><mark>Asthma fell</mark> sharply <mark>in schools</mark>.</p>
    <h2>Speaker: ANA</h2>
    <h4>Extend our evidence</h4>
    """

  expected = """
    SPEECHES

    1AC (team.html): 0:03 of 0:04, 0:01 to spare
       0:03  1. Extend our evidence (3 words)
       There's room for 1 word.

    1AC (Ana, team.html): 0:14 of 0:04, 0:10 over
       0:11  2. Smog is deadly (11 words)
       0:14  4. Extend our evidence (3 words)
       Time runs out in card 2, before "24 professor Smog and soot".
       Cut 10 words, or read at 210 words a minute.

    1AC (Cy, team.html): 0:02 of 0:04, 0:02 to spare
       0:02  3. Children gain most (9 words)
       There's room for 11 words.

    """

  expect_output(
    "--only speeches --wpm 60 --pace Cy=300 --limit 1AC=0:04 team.html",
    [("team.html", html)],
    expected,
  )
}

test "an overrun is timed at the speaker's pace, against the last limit given" with scenarios {
  html = """
    <h1>1AC</h1>
    <h2>Speaker: Ana</h2>
    <h4>A diesel ban cleans the air</h4>
    <p>Li 24 (Mei Li, Urban Review)</p>
    <p><mark>A ban</mark> on diesel cars <mark>cut smog by a third</mark> in five years.</p>
    <h4>It costs no jobs</h4>
    <p>Roy 23 (Sam Roy, economist)</p>
    <p>In most cities, <mark>employment held steady through the first two years</mark> of the ban.</p>
    <h4>Children gain most</h4>
    <p>Ng 22 (Al Ng, doctor)</p>
    <p><mark>Asthma fell</mark> sharply <mark>in schools</mark>.</p>
    <h1>2AC</h1>
    <h2>Speaker: Ben</h2>
    <h4>Children gain most</h4>
    <p>Ng 22 (Al Ng, doctor)</p>
    <p><mark>Asthma fell</mark> sharply <mark>in schools</mark>.</p>
    """

  expected = """
    SPEECHES

    1AC (Ana, aff.html): 0:18 of 0:10, 0:08 over
       0:07  1. A diesel ban cleans the air (15 words)
       0:14  2. It costs no jobs (14 words)
       0:18  3. Children gain most (9 words)
       Time runs out in card 2, before "employment held steady through the".
       Cut 17 words, or read at 228 words a minute.

    2AC (Ben, aff.html): 0:03 of 8:00, 7:57 to spare
       0:03  4. Children gain most (9 words)
       There's room for 1591 words.

    """

  expect_output(
    "--only speeches --pace ana=130 --limit 1AC=1:00 --limit 1ac=0:10 aff.html",
    [("aff.html", html)],
    expected,
  )
}

test "a speech that fits exactly has nothing to spare, and one more word is too many"
    with scenarios {
  html = """
    <h1>1NC</h1>
    <h4>Extend our evidence</h4>
    <h4>Extend our evidence</h4>
    <h4>Extend our evidence</h4>
    <h4>Extend our evidence</h4>
    <h4>Extend our evidence</h4>
    <h1>2NC</h1>
    <h4>Children gain most</h4>
    <p>Ng 22 (Al Ng, doctor)</p>
    <p><mark>Asthma fell</mark> sharply <mark>in schools</mark>.</p>
    <h4>Vote</h4>
    <h1>1NR</h1>
    <h4>Children gain most</h4>
    <p>Ng 22 (Al Ng, doctor)</p>
    <p><mark>Asthma fell</mark> sharply <mark>in schools</mark>.</p>
    <h4>Vote negative</h4>
    """

  expected = """
    SPEECHES

    1NC (neg.html): 0:05 of 8:00, 7:55 to spare
       0:01  1. Extend our evidence (3 words)
       0:02  2. Extend our evidence (3 words)
       0:03  3. Extend our evidence (3 words)
       0:04  4. Extend our evidence (3 words)
       0:05  5. Extend our evidence (3 words)
       There's room for 1585 words.

    2NC (neg.html): 0:03 of 0:03, 0:00 to spare
       0:03  6. Children gain most (9 words)
       0:03  7. Vote (1 word)
       There's room for 0 words.

    1NR (neg.html): 0:04 of 0:03, 0:01 over
       0:03  8. Children gain most (9 words)
       0:04  9. Vote negative (2 words)
       Time runs out in card 9, before "negative".
       Cut 1 word, or read at 220 words a minute.

    """

  expect_output(
    "--only speeches --limit 2NC=0:03 --limit 1NR=0:03 neg.html",
    [("neg.html", html)],
    expected,
  )
}

test "an overrun changes neither the exit code nor the other parts" with scenarios {
  with_tool(() => {
    write_file("case.html", "<h1>1AC</h1>{first_file}")
    parts = ["script", "timing", "speeches --limit 1AC=0:01", "review"].map(
      part => run_command("--only {part} case.html").stdout
    )
    expect parts[2].contains("0:04 over")
    expect run_command("--limit 1AC=0:01 case.html") == CommandResult { stdout: parts.join("\n") }
  })
}

// The model goes by the last three columns, and counts seconds and words one at a time.
table Block | html: Str               | speaker: Str | speech: Str | words: Str {
  ana       | "<h1>Speaker: Ana</h1>" | "Ana"        | ""          | ""
  loud_ana  | "<h5>Speaker: ANA</h5>" | "ANA"        | ""          | ""
  ben       | "<h2>Speaker: Ben</h2>" | "Ben"        | ""          | ""
  case      | "<h2>1ac: Smog</h2>"    | ""           | "1AC"       | ""
  answers   | "<h2>2AC</h2>"          | ""           | "2AC"       | ""
  rebuttal  | "<h2>1AR</h2>"          | ""           | "1AR"       | ""
  subtitle  | "<h3>1NC #3</h3>"       | ""           | ""          | ""
  bare      | "<h4>Vote</h4>"         | ""           | ""          | "Vote"
  cited
    | "<h4>Vote</h4><p>Li 19, a <mark>chemist</mark><p><mark>Smog—and soot</mark> also <mark>kills</mark></p>"
    | ""    | ""                      | "Vote Li 19, chemist Smog and soot kills"
}

type Blocks = List<Block> where it.size <= 16
type DrawnPace = Int where 1 <= it <= 300
type DrawnLimit = Int where 1 <= it <= 15

data ModelSpeech { file: Text, name: Text, speaker: Text, cards: List<(Int, Block)> = [] }

// The cards that are in no speech come under an empty name.
fn model_speeches(files: [(Str, List<Block>)]) -> List<ModelSpeech> {
  var found = List<ModelSpeech>(), number = 0
  for (file, blocks) in files {
    var speaker = file, name: Str = ""
    for block in blocks {
      if block.speaker != "" { speaker = block.speaker }
      if block.speech != "" {
        name = block.speech
        if blocks.all(each => each.speaker == "") { speaker = name }
      }

      if block.words == "" { continue }

      at = found.find_where(each => {
        each.file == file and each.name == name and each.speaker.equals_no_case_ascii(speaker)
      }) else found.size

      if at == found.size { found.push(ModelSpeech { file, name, speaker }) }
      number += 1
      found[at].cards.push((number, block))
    }
  }

  found
}

fn model_clock(seconds: Int) -> Text { "{seconds / 60}:{seconds % 60 / 10}{seconds % 10}" }

fn model_words(count: Int) -> Text {
  if count == 1 { "1 word" } else { "{count} words" }
}

fn first_that(is_enough: fn(Int) -> Bool) -> Int {
  var number = 0
  while not is_enough(number) { number += 1 }
  number
}

fn model_text(speech: ModelSpeech, pace: Int, limit: Int?) -> Text {
  words =
    speech.cards.flat_map(((number, block)) => block.words.words().map(word => (number, "{word}")))
  seconds = first_that(time => time * pace >= words.size * 60)
  var lines = ""
  for (number, block) in speech.cards {
    so_far = words.count(word => word.0 <= number)
    clock = model_clock(first_that(time => time * pace >= so_far * 60))
    padding = " ".repeat(model_clock(seconds).size - clock.size)
    lines.add("   {padding}{clock}  {number}. Vote ({model_words(block.words.words().count())})\n")
  }

  who = if speech.speaker is "Ana" | "ANA" | "Ben" { "{speech.speaker}, " } else { "" }
  opening = "\n{speech.name} ({who}{speech.file}): {model_clock(seconds)}"
  allowed = limit else return "{opening}, no limit\n{lines}"
  fit = first_that(count => (count + 1) * 60 > allowed * pace)
  if fit >= words.size {
    return "{opening} of {model_clock(allowed)}, {model_clock(allowed - seconds)} to spare\n{lines}"
      + "   There's room for {model_words(fit - words.size)}.\n"
  }

  last_card = words[fit].0
  quote =
    words[fit..].filter(word => word.0 == last_card).first_items(5).map(word => word.1).join(" ")
  needed = first_that(faster => faster * allowed >= words.size * 60)
  "{opening} of {model_clock(allowed)}, {model_clock(seconds - allowed)} over\n{lines}"
    + "   Time runs out in card {last_card}, before \"{quote}\".\n"
    + "   Cut {model_words(words.size - fit)}, or read at {needed} words a minute.\n"
}

test "the speeches of two files match a model, and their words add up to the timing's" (
  first: Blocks,
  second: Blocks,
  usual: DrawnPace,
  ana_pace: DrawnPace,
  limit: DrawnLimit,
) {
  // Each file ends with a claim, so that no larger heading is taken for one.
  files: List<(Str, List<Block>)> = [
    ("a.html", first + [Block.cited]),
    ("b.html", second + [Block.bare]),
  ]
  var expected = "SPEECHES\n", others = List<(Int, Block)>()
  for speech in model_speeches(files) {
    if speech.name == "" {
      others += speech.cards
      continue
    }

    pace = if speech.speaker is "Ana" | "ANA" { ana_pace } else { usual }
    expected.add(model_text(speech, pace, match speech.name {
      "1AC" => limit
      "1AR" => 240
      else => none
    }))
  }

  if not others.is_empty() {
    words = model_words(others.sum(each => each.1.words.words().count()))
    expected.add(
      "\nIn no speech: {others.size} card{if others.size > 1 { "s" } else { "" }}, {words}\n"
    )
  }

  all_cards = files.flat_map(((file, blocks)) => {
    cards.find_cards(file, document.parse(blocks.map(block => block.html).join("")).paragraphs)
  })

  paces = Paces { usual, by_speaker: [("ana", ana_pace)] }
  overrides = [Override { name: :first_affirmative, limit }]
  round = time_speeches(all_cards, paces, Limits { format: :ld, overrides })
  expect write(round, all_cards) == expected
  expect round.speeches.sum(speech => total_words(speech.cards)) + total_words(round.other_cards)
    == timing.time_speakers(all_cards, paces).sum(time => time.word_count)
}
