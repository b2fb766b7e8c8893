// A finding is a sentence and its flags. This says where each flag stands, and drops flags by that.
import ./flags { Flag }
import ./glyphs { Glyph }
import ./views { View }

// `start` is the sentence's position in the text that was checked.
pub data Finding { start: Size, sentence: List<Glyph>, flags: List<Flag> }

// `position` is in the text that was checked, and `view` is the one that shows the flag's word.
pub data FlagPlace { position: Int, view: View }

pub fn Finding.place_of(self, flag: Flag) -> FlagPlace {
  // Other claims call this function, so a slip in it would change them too.
  claim result.position == @start + flag.at and result.view == flag.view

  FlagPlace { position: @start + flag.at, view: flag.view }
}

// The finding's sentence really is at that place in the text.
pub spec fn quotes(finding: Finding, text: [Glyph]) -> Bool {
  end = finding.start + finding.sentence.size
  end <= text.size and text[finding.start..end] == finding.sentence
}

pub spec fn has_flag_at(findings: [Finding], position: Int) -> Bool {
  any finding in findings {
    any flag in finding.flags { finding.place_of(flag).position == position }
  }
}

pub spec fn has_negation_at(findings: [Finding], position: Int) -> Bool {
  any finding in findings {
    any flag in finding.flags {
      finding.place_of(flag).position == position and flag.risk == :negation
    }
  }
}

// Each flag, with its place.
pub spec fn flags_in(findings: [Finding]) -> [(FlagPlace, Flag)] {
  findings.flat_map(finding => finding.flags.map(flag => (finding.place_of(flag), flag)))
}

pub fn flagged_positions(findings: [Finding]) -> Set<Int> {
  claim every position in result { has_flag_at(findings, position) }
  claim every finding in findings {
    every flag in finding.flags { result.has(finding.place_of(flag).position) }
  }

  var positions = Set<Int>()
  for finding in findings {
    for flag in finding.flags { positions.add(finding.place_of(flag).position) }
  }

  positions
}

// Drops flags by their places, and any finding that then has none.
pub fn without_flags(findings: [Finding], is_dropped_at: fn(FlagPlace) -> Bool) -> List<Finding> {
  claim flags_in(result) == flags_in(findings).filter(((place, _)) => not is_dropped_at(place))
  claim every each in result { not each.flags.is_empty() }
  claim every finding in findings {
    every flag in finding.flags {
      is_dropped_at(finding.place_of(flag)) or any each in result {
        each.start == finding.start and each.sentence == finding.sentence and each.flags.has(flag)
      }
    }
  }

  claim every position: Int {
    if has_flag_at(findings, position)
        and (every view: View { not is_dropped_at(FlagPlace { position, view }) }) {
      has_flag_at(result, position)
    }
  }

  // What's left of a finding stays together.
  claim every finding in findings {
    (every flag in finding.flags { is_dropped_at(finding.place_of(flag)) }) or any each in result {
      each.sentence == finding.sentence and every flag in finding.flags {
        is_dropped_at(finding.place_of(flag)) or each.flags.has(flag)
      }
    }
  }

  claim every each in result {
    any finding in findings {
      each.start == finding.start and each.sentence == finding.sentence
    }
  }

  var kept = List<Finding>()
  for index, finding in findings {
    invariant flags_in(kept)
      == flags_in(findings[..index]).filter(((place, _)) => not is_dropped_at(place))

    flags = finding.flags.filter(flag => not is_dropped_at(finding.place_of(flag)))
    prove flags.map(flag => (finding.place_of(flag), flag))
      == finding.flags
        .map(flag => (finding.place_of(flag), flag))
        .filter(((place, _)) => not is_dropped_at(place))
    if not flags.is_empty() { kept.push(Finding { ..finding, flags }) }
  }

  kept
}
