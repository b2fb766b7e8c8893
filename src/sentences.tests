import ./notation { starred }

fn texts(passage: Str) -> List<Text> { split(starred(passage)).map(each => full_text(each)) }

expect texts("") == []

test "a sentence ends at a stop that's followed by a capital" {
  expect texts("It rose in 2019. Did it fall? “No!” It fell 5%.\nÉire said no. Good")
    == ["It rose in 2019. ", "Did it fall? ", "“No!” ", "It fell 5%. ", "Éire said no. ", "Good"]
}

test "where there's doubt, the sentence goes on" {
  passage = each(
    "Not even the U.S. Senate agrees.",
    "Not even Sen. Li or Prof. J. Roy agrees.",
    "Not even 'J. Roy' agrees.",
    "Not in Roe v. Wade, e.g. Texas, or Li et al. Nature.",
    "Not even Calif. Democrats or a Ph.D. Student.",
    "Not by 1.5 degrees. or so",
    "It does not... Work, or . . . Help.",
    "It does not (as was shown. See below) work.",
    "It does not\nWork.",
    "States may not:\nTorture",
  )

  expect texts(passage).size == 1
}

test "a usual abbreviation doesn't end a sentence" {
  words = "al approx ca calif cf ch co eg esp est etc excl fig govt ie incl messrs pp subsec univ viz vol vs"
  for word in words.words() { expect texts("Not the {word}. Report").size == 1 }
}

expect texts("It rose (or fell.\nIt rose. It fell.").size == 3
expect texts("It won’t. It is the state's. It is.").size == 3
