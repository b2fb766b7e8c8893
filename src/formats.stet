// The speeches of policy and Lincoln-Douglas debate.

pub table SpeechName          | label: Str {
  first_affirmative           | "1AC"
  first_negative              | "1NC"
  second_affirmative          | "2AC"
  second_negative             | "2NC"
  first_negative_rebuttal     | "1NR"
  first_affirmative_rebuttal  | "1AR"
  second_negative_rebuttal    | "2NR"
  second_affirmative_rebuttal | "2AR"
}
