// Finds the lines of a passage that may be another source's citation.
import unicode
import ./glyphs { Glyph, full_text, has_spoken, is_apostrophe, without_removed }
import ./word_lists { sentence_openers }

const max_name_words = 5

fn is_capitalized(word: Str) -> Bool {
  word.char_list().first_items(1).any(char => unicode.is_upper(char))
}

fn are_names(text: Str) -> Bool {
  without_commas = text.replace(",", "")
  words = without_commas.words().list()
  1 <= words.size <= max_name_words
    and is_capitalized(words[0])
    and not sentence_openers.has(words[0].lower_ascii())
    and words.all(word => is_capitalized(word) or word is "and" | "&" | "et" | "al" | "al.")
}

fn may_follow_year(rest: [Glyph]) -> Bool {
  next = rest.first_where(glyph => not glyph.char.is_space()) else return true
  next.char is ',' | '(' | '[' or unicode.category(next.char) == :dash_punctuation
}

// If a line opens with names and a year, returns where the year ends.
pub fn year_end(line: [Glyph]) -> Size? {
  digit = try line.find_where(glyph => glyph.char.is_digit())
  size = line[digit..].find_where(glyph => not glyph.char.is_digit()) else line.size - digit
  start = if digit > 0 and is_apostrophe(line[digit - 1].char) { digit - 1 } else { digit }
  is_year =
    size is 2 | 4 and line.get(start - 1)?.char == ' ' and may_follow_year(line[digit + size..])
  if is_year and are_names(full_text(line[..start])) { digit + size } else { none }
}

fn quote(line: [Glyph], is_later_line_read: Bool) -> Text? {
  end = try year_end(line)
  if is_later_line_read or has_spoken(line[end..]) { full_text(line[..end]) } else { none }
}

// Returns the names and the year of each such line that has anything highlighted after them. A line
// counts if it opens that way either with its hidden and deleted text or without it.
pub fn find(passage: [Glyph]) -> List<Text> {
  lines = passage.split_where(glyph => glyph.char == '\n')
  last_read = lines.find_last_where(has_spoken) else return []
  var quotes = List<Text>()
  for index, line in lines[..last_read + 1] {
    is_later_line_read = index < last_read
    text = quote(line, is_later_line_read) else quote(without_removed(line), is_later_line_read)
    if text is some(found) { quotes.push(found) }
  }

  quotes
}
