fn limits_of(limits: Limits) -> Text {
  SpeechName.all.map(name => "{name.label}={limits.of_speech(name) else 0}").join(" ")
}

test "each format has its limits, in seconds" {
  expect limits_of(Limits {}) == "1AC=480 1NC=480 2AC=480 2NC=480 1NR=300 1AR=300 2NR=300 2AR=300"
  expect limits_of(Limits { format: :college })
    == "1AC=540 1NC=540 2AC=540 2NC=540 1NR=360 1AR=360 2NR=360 2AR=360"
  expect limits_of(Limits { format: :ld })
    == "1AC=360 1NC=420 2AC=0 2NC=0 1NR=360 1AR=240 2NR=360 2AR=180"
}

test "the last limit that's given for a speech takes the place of the format's" {
  overrides = ["1AC=1:00", "2ac=99:59", "1aC=0:01"].filter_map(text => Override.read(text))
  expect limits_of(Limits { format: :ld, overrides })
    == "1AC=1 1NC=420 2AC=5999 2NC=0 1NR=360 1AR=240 2NR=360 2AR=180"
}

test "every limit reads back as it's written" (given: Override) {
  expect Override.read("{given}") == given and Override.read("{given}".lower_ascii()) == given
}

expect parse_limit("08:05") == 485

test "any other time is refused" {
  expect parse_limit(
    each(
      "0:00",
      "100:00",
      "7:60",
      "8",
      "8:0",
      "8:000",
      ":30",
      "8:",
      "",
      "-1:00",
      "+8:00",
      "8:+5",
      " 8:00",
      "1:00:00",
      "８:00",
    )
  ) is none
}

test "any other name is refused" {
  expect Override.read(each("3AC=8:00", "1AC Smog=8:00", "1A=8:00", "=8:00", "1AC", "8:00")) is none
}
