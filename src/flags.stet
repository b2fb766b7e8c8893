// A flag is a reason to look at one word of a sentence. Several checks may find the same one, so
// this also merges lists of them.
import ./mapped_text { MappedText }
import ./views { View }

// The letters in brackets are skipped.
pub type Risk =
  | negation
  | condition
  | hedge
  | reversed_word    // "[un]safe"
  | made_negation    // "not[able]"
  | passed_negation  // It's in an unread sentence, between two halves of a spoken one.

pub data Flag {
  risk: Risk,
  at: Size,               // A position in the sentence, inside the word that's at fault.
  word: List<Size>,       // The positions of the characters that its reason quotes.
  view: View = :written,  // The view in which those make a word.
}

pub fn Flag.is_negation(self) -> Bool { @risk is :negation | :passed_negation }

// Returns a flag of mapped text as one of the text that it was made from.
pub fn Flag.in_source(self, mapped: MappedText) -> Flag {
  Flag { ..self, at: mapped.positions[@at], word: mapped.sources(@word) }
}

pub spec fn has_negation_on(flags: [Flag], at: Int) -> Bool {
  any flag in flags {
    flag.risk == :negation and (flag.at == at or any each in flag.word { each == at })
  }
}

spec fn keeps_negations(kept: [Flag], flags: [Flag]) -> Bool {
  every flag in flags {
    if flag.risk == :negation {
      any each in kept { each.risk == :negation and each.at == flag.at }
    }
  }
}

// Returns those of `more` that don't point into a word that `flags` quotes for the same risk.
fn new_to(flags: [Flag], more: [Flag]) -> List<Flag> {
  claim every flag in more {
    if flag.risk == :negation { result.has(flag) or has_negation_on(flags, flag.at) }
  }

  quoted = Set.of(flags.flat_map(flag => flag.word.map(at => (flag.risk, at))))
  more.filter(flag => not quoted.has((flag.risk, flag.at)))
}

// A flag that points into a word that one of the `others` quotes, for the same risk, takes that
// quote and its view.
fn requoted(flags: [Flag], others: [Flag]) -> List<Flag> {
  claim keeps_negations(result, flags)

  var indexes = Map<(Risk, Size), Size>()
  for index, flag in others {
    for at in flag.word { indexes[(flag.risk, at)] = index }
  }

  flags.map(flag => {
    index = indexes.get((flag.risk, flag.at)) else return flag
    Flag { ..flag, word: others[index].word, view: others[index].view }
  })
}

// Which of two lists gets to quote a word that both of them flag for the same risk.
pub type QuoteFrom =
  | first  // Unless its quote misses the letter that the second's flag points at.
  | second

// Returns the flags of `first`, and then those of `second` that don't repeat one of them.
pub fn merged(first: [Flag], second: [Flag], quote_from: QuoteFrom) -> List<Flag> {
  claim keeps_negations(result, first)
  claim every flag in second {
    if flag.risk == :negation { has_negation_on(result, flag.at) }
  }

  kept = match quote_from {
    :first => requoted(first, new_to(first, second))
    :second => requoted(first, second)
  }

  kept + new_to(kept, second)
}

// A word that's reversed at both ends, as "[mis]trust[less]" is, keeps only its first such flag.
pub fn without_second_reversals(flags: [Flag]) -> List<Flag> {
  claim every flag in flags {
    if flag.risk != :reversed_word { result.has(flag) }
  }

  var kept = List<Flag>(), reversed = Set<Size>()
  for flag in flags {
    if flag.risk == :reversed_word {
      if reversed.has(flag.at) { continue }
      reversed.extend(flag.word)
    }

    kept.push(flag)
  }

  kept
}

// Sorts flags by their risks, with those on crossed-out words that run into other letters last.
pub fn in_review_order(take flags: List<Flag>) -> List<Flag> {
  claim every flag in old flags { result.has(flag) }

  flags.sort_by(flag => (flag.view == :apart, Int(flag.risk)))
  flags
}
