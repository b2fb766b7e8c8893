import ./cuts { flagged }

test "a very long word is only quoted near its flag" {
  expect flagged("*a*less".repeat(100)).map(flag => flag.size).max() == "reversed_word ".size + 60
}
