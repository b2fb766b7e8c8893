// Turns an HTML file into paragraphs, and resolves its nested highlighting.
import unicode
import ./glyphs { Glyph }
import ./html_reader { HtmlReader, Tag, Token }
import ./styles { Look, Styles }

// A paragraph is never empty, and has no space at either end or twice in a row. A <br> is a '\n'.
pub data Paragraph { heading_level: Int?, glyphs: List<Glyph> }

pub data Document {
  paragraphs: List<Paragraph>,
  unsupported_styles: List<Text>,  // Highlighting may be missing because of these.
}

table heading_level(name: Str) -> Int? {
  "h1" => 1
  "h2" => 2
  "h3" => 3
  "h4" => 4
  "h5" => 5
  "h6" => 6
  else => none
}

fn is_heading(name: Str) -> Bool { heading_level(name) is not none }

const containers = """
  address article aside blockquote body caption center dd details div dl dt fieldset figcaption
  figure footer form header hr html li main nav ol pre section summary table tbody td tfoot th thead
  tr ul
  """

const container_names: Set<Text> = Set.of(containers.words().map(name => "{name}"))

// A container's background is the color of the page, and isn't a highlight.
fn is_container(name: Str) -> Bool { container_names.has(name) }

fn is_block(name: Str) -> Bool { name == "p" or is_heading(name) or is_container(name) }

fn is_void(name: Str) -> Bool {
  name is "area" | "base" | "br" | "col" | "embed" | "hr" | "img" | "input" | "link" | "meta"
    | "source" | "track" | "wbr"
}

// Says whether a block ends where the next one starts, since HTML lets some end tags be left out.
fn is_ended_by(open: Str, next: Str) -> Bool {
  match open {
    "p" => true
    "li" => next == "li"
    "dd" | "dt" => next is "dd" | "dt"
    "td" | "th" => next is "td" | "th" | "tr" | "tbody" | "tfoot"
    "tr" => next is "tr" | "tbody" | "tfoot"
    else => is_heading(open) and is_heading(next)
  }
}

// Returns how many elements stay open when a block starts. A new row ends both a cell and its row.
fn depth_before_block(open: [Tag], name: Str) -> Size {
  parent = open.find_last_where(tag => is_block(tag.name) and not is_ended_by(tag.name, name))
  inside = if parent is some(at) { at + 1 } else { 0 }
  if open[inside..].find_where(tag => is_block(tag.name)) is some(at) {
    inside + at
  } else {
    open.size
  }
}

// Returns how many elements stay open after an end tag. Any heading's end tag closes any heading.
fn depth_after_end(open: [Tag], name: Str) -> Size {
  open.find_last_where(tag => tag.name == name or (is_heading(name) and is_heading(tag.name)))
    else open.size
}

type Reader {
  styles: Styles,
  open_tags: List<Tag> = [],
  looks: List<Look> = [],  // One for each open tag, with what it inherits.
  current: Paragraph = Paragraph { heading_level: none, glyphs: [] },
  gap: Char? = none,  // The space or line break that comes before the next character.
  paragraphs: List<Paragraph> = [],
}

fn Reader.look(self) -> Look {
  @looks.last() else Look { background: :paper, is_hidden: false }
}

fn Reader.end_paragraph(edit self) {
  if @current.glyphs.is_empty() { return }
  @paragraphs.push(replace(edit @current, Paragraph { heading_level: none, glyphs: [] }))
}

// Closes an element, and any that were left open inside it.
fn Reader.close_from(edit self, depth: Size) {
  @open_tags.truncate(depth)
  @looks.truncate(depth)
}

fn Reader.start_block(edit self, name: Str) {
  @end_paragraph()
  if heading_level(name) is some(level) { @current.heading_level = level }
  @close_from(depth_before_block(@open_tags, name))
}

fn Reader.start(edit self, tag: Tag) {
  if tag.name == "br" { @gap = '\n' }
  if is_block(tag.name) { @start_block(tag.name) }
  if is_void(tag.name) { return }

  outer = @look()
  own = @styles.look_of(tag, @open_tags)
  shows_outer = own.background == :clear or is_container(tag.name)
  @open_tags.push(tag)
  @looks.push(Look {
    background: if shows_outer { outer.background } else { own.background },
    is_hidden: outer.is_hidden or own.is_hidden,
  })
}

fn Reader.end(edit self, name: Str) {
  if name == "br" { @gap = '\n' }  // A browser reads </br> as <br>.
  if is_block(name) { @end_paragraph() }
  if is_heading(name) { @current.heading_level = none }
  @close_from(depth_after_end(@open_tags, name))
}

// Hidden text is kept, unhighlighted, so that hiding a negation counts as skipping it.
fn Reader.add_text(edit self, text: Str) {
  look = @look()
  is_highlighted = look.background == :highlight and not look.is_hidden
  for char in text.chars {
    if char.is_space() or char == '\u{200b}' {
      @gap = @gap else ' '
    } else if not char.is_unsafe_to_print() and not unicode.is_default_ignorable(char) {
      if @gap.take() is some(gap) and not @current.glyphs.is_empty() {
        @current.glyphs.push(Glyph { char: gap, is_highlighted: false })
      }

      @current.glyphs.push(Glyph { char, is_highlighted })
    }
  }
}

fn from_tokens(tokens: [Token]) -> Document {
  var sheets = List<Text>(), links = List<Text>()
  for token in tokens {
    if token is :style_sheet(css) { sheets.push(css) }
    if token is :linked_sheet(address) { links.push("linked style sheet {address}") }
  }

  var reader = Reader { styles: Styles(sheets) }
  for token in tokens {
    match token {
      :start(tag) => reader.start(tag)
      :end(name) => reader.end(name)
      :text(text) => reader.add_text(text)
      :style_sheet(_) | :linked_sheet(_) => {}
    }
  }

  reader.end_paragraph()
  Document {
    unsupported_styles: links + reader.styles.unsupported.keys(),
    paragraphs: reader.paragraphs,
  }
}

pub fn parse(file: [u8]) -> Document { from_tokens(HtmlReader.tokens(file)) }
