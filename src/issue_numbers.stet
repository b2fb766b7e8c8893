// In a citation, "No." or "no." before a digit is an issue number, as in "Vol. 10, No. 3", and
// isn't a negation.
import ./glyphs { Glyph, without_removed }
import ./word_cuts { word_flags }

pub fn is_issue_number_at(citation: [Glyph], at: Int) -> Bool {
  at < citation.size
    and (opens_with_issue_number(citation[at..]) or is_corrected_issue_number_at(citation, at))
}

fn opens_with_issue_number(text: [Glyph]) -> Bool {
  match text.first_items(5).map(glyph => glyph.char) {
    ['N' | 'n', 'o', '.', '0'..='9', ..] => true
    ['N' | 'n', 'o', '.', gap, '0'..='9'] => gap.is_space()
    else => false
  }
}

// An issue number may only show without its removed text, as in "No<s>s</s>. 3". That doesn't count
// if the word has a flag as it's written, as in "No<s>t</s>. 3".
fn is_corrected_issue_number_at(citation: [Glyph], at: Int) -> Bool {
  if citation[at].is_removed { return false }

  digit = digit_position(citation, at) else return false
  opens_with_issue_number(without_removed(citation[at..digit + 1]))
    and not is_flagged_as_written(citation, at, digit)
}

// Returns where the first digit would be, if an issue number began here. Spaces and removed text
// aside, that's the next character after the three of "No.".
fn digit_position(citation: [Glyph], start: Int) -> Int? {
  var passed = 0
  for at in start..citation.size {
    if not citation[at].is_remaining_ink() { continue }
    if passed == "No.".size { return at }
    passed += 1
  }

  none
}

fn is_flagged_as_written(citation: [Glyph], start: Int, end: Int) -> Bool {
  // The checks need the character before a word, to tell that it begins there.
  before = max(start - 1, 0)
  word_flags(citation[before..end], :read_from).any(flag => before + flag.at == start)
}
