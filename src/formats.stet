// The speeches of policy and Lincoln-Douglas debate, and how long each may last.
import ./timing { clock_text }

// The last three columns are each format's limits, in minutes.
pub table SpeechName          | label: Str | policy: Minutes | college: Minutes | ld: Minutes? {
  first_affirmative           | "1AC"      | 8               | 9                | 6
  first_negative              | "1NC"      | 8               | 9                | 7
  second_affirmative          | "2AC"      | 8               | 9                | none
  second_negative             | "2NC"      | 8               | 9                | none
  first_negative_rebuttal     | "1NR"      | 5               | 6                | 6
  first_affirmative_rebuttal  | "1AR"      | 5               | 6                | 4
  second_negative_rebuttal    | "2NR"      | 5               | 6                | 6
  second_affirmative_rebuttal | "2AR"      | 5               | 6                | 3
}

pub type Format = policy | college | ld

pub type Minutes = Int where 1 <= it <= 99

// In seconds, from 0:01 to 99:59.
pub type Limit = Int where 1 <= it <= 99 * 60 + 59

// Reads a time such as "8:00" or "08:00".
fn parse_limit(text: Str) -> Limit? {
  (minutes_text, some(seconds_text)) = text.cut(':') else return none
  if minutes_text.size > 2 or seconds_text.size != 2 { return none }

  minutes = try minutes_text.parse_digits(10)
  seconds = try seconds_text.parse_digits(10)
  if seconds < 60 { Limit.of(minutes * 60 + seconds) } else { none }
}

// A limit that takes the place of the format's. It's written as in "1AC=8:00".
pub data Override { name: SpeechName, limit: Limit }

pub Override is Shown {
  fn text(self) -> Text { "{@name.label}={clock_text(@limit)}" }
}

pub Override is FromText {
  misfit = "has to be a speech and a time from 0:01 to 99:59, as in 1AC=8:00"

  fn read(text: Str) -> Override? {
    (label, some(time)) = text.cut('=') else return none
    name = try SpeechName.all.first_where(each => each.label.equals_no_case_ascii(label))
    Override { name, limit: try parse_limit(time) }
  }
}

pub data Limits { format: Format = :policy, overrides: List<Override> = [] }

pub fn Limits.of_speech(self, name: SpeechName) -> Limit? {
  // The last limit that's given for a speech is the one that it has.
  claim every at, given in @overrides {
    if given.name == name and every later in @overrides[at + 1..] { later.name != name } {
      result == given.limit
    }
  }

  if @overrides.last_where(each => each.name == name) is some(given) { return given.limit }

  match @format {
    :policy => name.policy * 60
    :college => name.college * 60
    :ld => (try name.ld) * 60
  }
}
