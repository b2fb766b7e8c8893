// Turns an HTML file into paragraphs, and resolves its nested highlighting.
import unicode
import ./glyphs { Glyph, without_spaces }
import ./html_reader { HtmlReader, Tag, Token }
import ./nesting {
  Nesting, heading_level, is_block, is_heading, is_highlighted_in, is_raised_in, is_removed_in,
  is_void, open_after_end, open_after_start,
}
import ./styles { Styles }

// A paragraph is never empty, and has no space at either end or twice in a row. A <br> is a '\n'.
pub data Paragraph { heading_level: Int?, glyphs: List<Glyph> }

pub data Document {
  paragraphs: List<Paragraph>,
  unsupported_styles: List<Text>,  // Highlighting may be missing because of these.
}

// A character that takes up ink: not a space, a control character or an invisible one.
spec fn is_visible(char: Char) -> Bool {
  not (char.is_space()
    or char is '\u{ad}' | '\u{200b}'
    or char.is_unsafe_to_print()
    or unicode.is_default_ignorable(char))
}

spec fn visible_glyphs(chars: [Char], open: [Tag], styles: Styles) -> [Glyph] {
  is_highlighted = is_highlighted_in(open, styles)
  is_removed = is_removed_in(open, styles)
  is_raised = is_raised_in(open, styles)
  chars
    .filter(char => is_visible(char))
    .map(char => Glyph { char, is_highlighted, is_removed, is_raised })
}

// Leaves out spaces and soft hyphens.
spec fn ink_of(glyphs: [Glyph]) -> [Glyph] {
  without_spaces(glyphs).map(glyph => Glyph { ..glyph, detail: :plain })
}

spec fn glyphs_of(paragraphs: [Paragraph]) -> [Glyph] {
  paragraphs.flat_map(paragraph => ink_of(paragraph.glyphs))
}

spec fn open_after(tokens: [Token]) -> [Tag] {
  require tokens.size <= Size.max_items()
  claim result.size <= tokens.size

  last = tokens.last() else return []
  open = open_after(tokens[..tokens.size - 1])
  match last {
    :start(tag) => open_after_start(open, tag)
    :end(name) => open_after_end(open, name)
    else => open
  }
}

// Every visible character of the file's text, highlighted, removed or raised by the elements around
// it.
spec fn marked_text(tokens: [Token], styles: Styles) -> [Glyph] {
  require tokens.size <= Size.max_items()

  last = tokens.last() else return []
  before = tokens[..tokens.size - 1]
  :text(text) = last else return marked_text(before, styles)
  marked_text(before, styles) + visible_glyphs(text.chars.remaining(), open_after(before), styles)
}

type Reader {
  nesting: Nesting,
  current: Paragraph = Paragraph { heading_level: none, glyphs: [] },
  gap: Glyph? = none,              // The space or line break that comes before the next character.
  follows_deletion: Bool = false,  // No text has come since a deletion ended.
  paragraphs: List<Paragraph> = [],
}
  claim @gap?.char is none | some(' ' | '\n')

spec fn Reader.written(self) -> [Glyph] { glyphs_of(@paragraphs) + ink_of(@current.glyphs) }

fn Reader.end_paragraph(edit self) {
  claim @written() == (old self).written() and @current.glyphs.is_empty()

  if @current.glyphs.is_empty() { return }
  @paragraphs.push(replace(edit @current, Paragraph { heading_level: none, glyphs: [] }))
}

// Says whether none of the word that's being written is highlighted.
fn Reader.is_in_unread_word(self) -> Bool {
  last = @current.glyphs.last_where(glyph => glyph.is_highlighted or glyph.char.is_space())
  last?.is_highlighted != true
}

// Spaces in a row make one gap, which only counts as removed if all of them are.
fn Reader.add_gap(edit self, char: Char, is_removed: Bool) {
  require char is ' ' | '\n'

  @gap = Glyph {
    char: if @gap?.char == '\n' { '\n' } else { char },
    is_highlighted: false,
    is_removed: is_removed and @gap?.is_removed != false,
  }
}

fn Reader.put_soft_hyphen_after(edit self, at: Int) {
  claim @written() == (old self).written()

  if at >= 0 and unicode.is_letter(@current.glyphs[at].char) {
    @current.glyphs[at].detail = :before_soft_hyphen
  }
}

// It follows the last character, and would follow the last that's left if no removed text were
// there.
fn Reader.add_soft_hyphen(edit self, is_removed: Bool) {
  claim @written() == (old self).written()

  if @gap is none { @put_soft_hyphen_after(@current.glyphs.size - 1) }
  if is_removed or @gap?.is_removed == false { return }

  last_remaining = @current.glyphs.find_last_where(glyph => not glyph.is_removed) else return
  @put_soft_hyphen_after(last_remaining)
}

fn Reader.start(edit self, tag: Tag) {
  // A replaced word stays apart from its replacement, or "not" could be lost in "notsoon".
  if tag.name == "ins" and @follows_deletion and @gap is none and @is_in_unread_word() {
    @gap = Glyph { char: ' ', is_highlighted: false, is_removed: true, detail: :added_space }
  }

  if tag.name == "br" { @add_gap('\n', @nesting.is_removed()) }
  if is_block(tag.name) { @end_paragraph() }
  if heading_level(tag.name) is some(level) { @current.heading_level = level }
  @nesting.start(tag)
}

fn Reader.end(edit self, name: Str) {
  if name == "br" { @add_gap('\n', @nesting.is_removed()) }  // A browser reads </br> as <br>.
  if is_block(name) { @end_paragraph() }
  if is_heading(name) { @current.heading_level = none }

  was_deleted = @nesting.is_deleted()
  @nesting.end(name)
  if name == "del" or (was_deleted and not @nesting.is_deleted()) { @follows_deletion = true }
}

// Hidden text is kept, unhighlighted, so that hiding a negation counts as skipping it.
fn Reader.add_text(edit self, text: Str) {
  claim @written()
    == (old self).written() + visible_glyphs(text.chars.remaining(), @nesting.open, @nesting.styles)

  @follows_deletion = false
  is_highlighted = @nesting.is_highlighted()
  is_removed = @nesting.is_removed()
  is_raised = @nesting.is_raised()
  for char in text.chars {
    invariant @written() + visible_glyphs(_rest.chars.remaining(), @nesting.open, @nesting.styles)
      == (old self).written()
        + visible_glyphs(text.chars.remaining(), @nesting.open, @nesting.styles)

    if char.is_space() or char == '\u{200b}' {
      @add_gap(' ', is_removed)
    } else if char == '\u{ad}' {
      @add_soft_hyphen(is_removed)
    } else if not char.is_unsafe_to_print() and not unicode.is_default_ignorable(char) {
      if @gap.take() is some(gap) and not @current.glyphs.is_empty() { @current.glyphs.push(gap) }
      @current.glyphs.push(Glyph { char, is_highlighted, is_removed, is_raised })
    }
  }
}

fn styles_in(tokens: [Token]) -> Styles {
  var sheets = List<Text>(), inline_styles = Set<Text>()
  for token in tokens {
    if token is :style_sheet(css) { sheets.push(css) }
    if token is :start(tag) and not is_void(tag.name) { inline_styles.add(tag.style) }
  }

  Styles(sheets, inline_styles)
}

fn read_paragraphs(tokens: [Token], styles: Styles) -> List<Paragraph> {
  // Spaces aside, the paragraphs have each character once, in order, and rightly marked.
  claim glyphs_of(result) == marked_text(tokens, styles)

  var reader = Reader { nesting: Nesting(styles) }
  for at, token in tokens {
    invariant reader.nesting.open == open_after(tokens[..at])
      and identical(reader.nesting.styles, styles)
    invariant reader.written() == marked_text(tokens[..at], styles)

    match token {
      :start(tag) => reader.start(tag)
      :end(name) => reader.end(name)
      :text(text) => reader.add_text(text)
      :style_sheet(_) | :linked_sheet(_) => {}
    }
  }

  reader.end_paragraph()
  reader.paragraphs
}

fn from_tokens(tokens: [Token]) -> Document {
  claim glyphs_of(result.paragraphs) == marked_text(tokens, styles_in(tokens))

  styles = styles_in(tokens)
  links = tokens.filter_map(token => if token is :linked_sheet(address) {
    "linked style sheet {address}"
  } else {
    none
  })

  Document {
    paragraphs: read_paragraphs(tokens, styles),
    unsupported_styles: links + styles.unsupported.keys(),
  }
}

pub fn parse(file: [u8]) -> Document {
  claim if succeeds {
    any HtmlReader.tokens(given) returned tokens {
      given == file and glyphs_of(result.paragraphs) == marked_text(tokens, styles_in(tokens))
    }
  }

  from_tokens(HtmlReader.tokens(file))
}
