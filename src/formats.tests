fn limits_of(limits: Limits) -> Text {
  SpeechName.all.map(name => "{name.label}={limits.of_speech(name) else 0}").join(" ")
}

test "each format has its limits, in seconds" {
  expect limits_of(Limits {}) == "1AC=480 1NC=480 2AC=480 2NC=480 1NR=300 1AR=300 2NR=300 2AR=300"
  expect limits_of(Limits { format: :college })
    == "1AC=540 1NC=540 2AC=540 2NC=540 1NR=360 1AR=360 2NR=360 2AR=360"
  expect limits_of(Limits { format: :ld })
    == "1AC=360 1NC=420 2AC=0 2NC=0 1NR=360 1AR=240 2NR=360 2AR=180"
}
