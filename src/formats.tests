import server/scenarios { run_command }
import ./main { expect_output, expect_report, with_tool }

fn limits_of(limits: Limits) -> Text {
  SpeechName.all.map(name => "{name.label}={limits.of_speech(name) else 0}").join(" ")
}

test "each format has its limits, in seconds" {
  expect limits_of(Limits {}) == "1AC=480 1NC=480 2AC=480 2NC=480 1NR=300 1AR=300 2NR=300 2AR=300"
  expect limits_of(Limits { format: :college })
    == "1AC=540 1NC=540 2AC=540 2NC=540 1NR=360 1AR=360 2NR=360 2AR=360"
  expect limits_of(Limits { format: :ld })
    == "1AC=360 1NC=420 2AC=0 2NC=0 1NR=360 1AR=240 2NR=360 2AR=180"
}

test "the last limit that's given for a speech takes the place of the format's" {
  overrides = ["1AC=1:00", "2ac=99:59", "1aC=0:01"].filter_map(text => Override.read(text))
  expect limits_of(Limits { format: :ld, overrides })
    == "1AC=1 1NC=420 2AC=5999 2NC=0 1NR=360 1AR=240 2NR=360 2AR=180"
}

test "every limit reads back as it's written" (given: Override) {
  expect Override.read("{given}") == given and Override.read("{given}".lower_ascii()) == given
}

expect parse_limit("08:05") == 485

test "any other time is refused" {
  expect parse_limit(
    each(
      "0:00",
      "100:00",
      "7:60",
      "8",
      "8:0",
      "8:000",
      ":30",
      "8:",
      "",
      "-1:00",
      "+8:00",
      "8:+5",
      " 8:00",
      "1:00:00",
      "８:00",
    )
  ) is none
}

test "any other name is refused" {
  expect Override.read(each("3AC=8:00", "1AC Smog=8:00", "1A=8:00", "=8:00", "1AC", "8:00")) is none
}

test "a speech that the format doesn't have has no limit" with scenarios {
  html = """
    <h1>1AC</h1>
    <h4>Children gain most</h4>
    <p>Ng 22 (Al Ng, doctor)</p>
    <p><mark>Asthma fell</mark> sharply <mark>in schools</mark>.</p>
    <h4>A diesel ban cleans the air</h4>
    <p>Li 24 (Mei Li, Urban Review)</p>
    <p><mark>A ban</mark> on diesel cars <mark>cut smog by a third</mark> in five years.</p>
    <h1>2AC</h1>
    <h4>Extend our evidence</h4>
    <h1>1AR</h1>
    <h4>Extend our evidence</h4>
    <h1>2AR</h1>
    <h4>Extend our evidence</h4>
    """

  expected = """
    SPEECHES

    1AC (ld.html): 12:00 of 6:00, 6:00 over
        4:30  1. Children gain most (9 words)
       12:00  2. A diesel ban cleans the air (15 words)
       Time runs out in card 2, before "cleans the air Li 24".
       Cut 12 words, or read at 4 words a minute.

    2AC (ld.html): 1:30, no limit
       1:30  3. Extend our evidence (3 words)

    1AR (ld.html): 1:30 of 4:00, 2:30 to spare
       1:30  4. Extend our evidence (3 words)
       There's room for 5 words.

    2AR (ld.html): 1:30 of 10:00, 8:30 to spare
       1:30  5. Extend our evidence (3 words)
       There's room for 17 words.

    """

  expect_output(
    "--only speeches --format ld --wpm 2 --limit 2AR=10:00 ld.html",
    [("ld.html", html)],
    expected,
  )
}

test "a wrong limit or format is refused" with scenarios {
  (option, value) = each(
    ("--limit", "1AC=7:60"),
    ("--limit", "3AC=8:00 --limit 1AC=8:00"),
    ("--limit", "1AC"),
    ("--format", "parli"),
    ("--format", "parli --format ld"),
  )
  with_tool(() => {
    outcome = run_command("{option} {value} a.html")
    expect outcome.exit_code == 2 and outcome.stdout == "" and outcome.stderr.contains(option)
  })
}

test "the last format that's given wins" with scenarios {
  expected = "SPEECHES\n\n2AC (case.html): 0:01, no limit\n   0:01  1. A (1 word)\n"
  expect_report(
    "--only speeches --format college --format ld case.html",
    "<h1>2AC</h1><h4>A",
    expected,
  )
}
