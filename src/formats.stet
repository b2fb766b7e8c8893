// The speeches of policy and Lincoln-Douglas debate, and how long each may last.

// The last three columns are each format's limits, in minutes.
pub table SpeechName          | label: Str | policy: Minutes | college: Minutes | ld: Minutes? {
  first_affirmative           | "1AC"      | 8               | 9                | 6
  first_negative              | "1NC"      | 8               | 9                | 7
  second_affirmative          | "2AC"      | 8               | 9                | none
  second_negative             | "2NC"      | 8               | 9                | none
  first_negative_rebuttal     | "1NR"      | 5               | 6                | 6
  first_affirmative_rebuttal  | "1AR"      | 5               | 6                | 4
  second_negative_rebuttal    | "2NR"      | 5               | 6                | 6
  second_affirmative_rebuttal | "2AR"      | 5               | 6                | 3
}

pub type Format = policy | college | ld

pub type Minutes = Int where 1 <= it <= 99

// In seconds, from 0:01 to 99:59.
pub type Limit = Int where 1 <= it <= 99 * 60 + 59

pub data Limits { format: Format = :policy }

pub fn Limits.of_speech(self, name: SpeechName) -> Limit? {
  match @format {
    :policy => name.policy * 60
    :college => name.college * 60
    :ld => (try name.ld) * 60
  }
}
