// Follows which elements are open, and works out whether the text inside them is highlighted.
import ./html_reader { Tag }
import ./styles { Background, Look, Styles, Visibility }

pub table heading_level(name: Str) -> Int? {
  "h1" => 1
  "h2" => 2
  "h3" => 3
  "h4" => 4
  "h5" => 5
  "h6" => 6
  else => none
}

pub fn is_heading(name: Str) -> Bool { heading_level(name) is not none }

const containers = """
  address article aside blockquote body caption center dd details div dl dt fieldset figcaption
  figure footer form header hr html li main nav ol pre section summary table tbody td tfoot th thead
  tr ul
  """

const container_names: Set<Text> = Set.of(containers.words().map(name => "{name}"))

// A container's background is the color of the page, and isn't a highlight.
fn is_container(name: Str) -> Bool { container_names.has(name) }

pub fn is_block(name: Str) -> Bool { name == "p" or is_heading(name) or is_container(name) }

pub fn is_void(name: Str) -> Bool {
  name is "area" | "base" | "br" | "col" | "embed" | "hr" | "img" | "input" | "link" | "meta"
    | "source" | "track" | "wbr"
}

// Says whether a block ends where the next one starts, since HTML lets some end tags be left out.
fn is_ended_by(open: Str, next: Str) -> Bool {
  match open {
    "p" => true
    "li" => next == "li"
    "dd" | "dt" => next is "dd" | "dt"
    "td" | "th" => next is "td" | "th" | "tr" | "tbody" | "tfoot"
    "tr" => next is "tr" | "tbody" | "tfoot"
    else => is_heading(open) and is_heading(next)
  }
}

// Returns how many elements stay open when a block starts. A new row ends both a cell and its row.
fn depth_before_block(open: [Tag], name: Str) -> Size {
  // It only closes a block that it ends, so a highlight around that block goes on.
  claim result == open.size or is_ended_by(open[result].name, name)

  parent = open.find_last_where(tag => is_block(tag.name) and not is_ended_by(tag.name, name))
  inside = if parent is some(at) { at + 1 } else { 0 }
  if open[inside..].find_where(tag => is_block(tag.name)) is some(at) {
    inside + at
  } else {
    open.size
  }
}

// Returns how many elements stay open after an end tag. Any heading's end tag closes any heading.
fn depth_after_end(open: [Tag], name: Str) -> Size {
  // It closes the innermost element of its name, with all that's inside, and a stray one closes
  // none.
  claim if not is_heading(name) {
    (result == open.size or open[result].name == name) and every depth, tag in open {
      if tag.name == name { depth <= result < open.size }
    }
  }

  open.find_last_where(tag => tag.name == name or (is_heading(name) and is_heading(tag.name)))
    else open.size
}

// Returns the look that the innermost element has of its own, before it inherits anything.
fn own_look(open: [Tag], styles: Styles) -> Look? {
  tag = try open.last()
  look = styles.look_of(tag, open[..open.size - 1])
  if is_container(tag.name) { Look { ..look, background: :clear } } else { look }
}

// The innermost background that isn't clear decides.
spec fn background_in(open: [Tag], styles: Styles) -> Background {
  if open.size == 0 { return :paper }
  if own_look(open, styles) is some(own) and own.background != :clear { return own.background }
  background_in(open[..open.size - 1], styles)
}

spec fn is_hidden_in(open: [Tag], styles: Styles) -> Bool {
  if open.size == 0 { return false }
  own_look(open, styles)?.is_hidden == true or is_hidden_in(open[..open.size - 1], styles)
}

spec fn is_deleted_in(open: [Tag], styles: Styles) -> Bool {
  if open.size == 0 { return false }
  own_look(open, styles)?.is_deleted == true or is_deleted_in(open[..open.size - 1], styles)
}

pub spec fn is_raised_in(open: [Tag], styles: Styles) -> Bool {
  if open.size == 0 { return false }
  own_look(open, styles)?.is_raised == true or is_raised_in(open[..open.size - 1], styles)
}

// The innermost visibility that isn't inherited decides.
spec fn visibility_in(open: [Tag], styles: Styles) -> Visibility {
  if open.size == 0 { return :visible }
  if own_look(open, styles) is some(own) and own.visibility != :inherited { return own.visibility }
  visibility_in(open[..open.size - 1], styles)
}

pub spec fn is_removed_in(open: [Tag], styles: Styles) -> Bool {
  is_hidden_in(open, styles)
    or is_deleted_in(open, styles)
    or visibility_in(open, styles) != :visible
}

pub spec fn is_highlighted_in(open: [Tag], styles: Styles) -> Bool {
  background_in(open, styles) == :highlight and not is_removed_in(open, styles)
}

pub spec fn open_after_start(open: [Tag], tag: Tag) -> [Tag] {
  kept = if is_block(tag.name) { open[..depth_before_block(open, tag.name)] } else { open }
  if is_void(tag.name) { kept } else { kept + [tag] }
}

pub spec fn open_after_end(open: [Tag], name: Str) -> [Tag] { open[..depth_after_end(open, name)] }

pub type Nesting {
  pub readonly styles: Styles,
  pub readonly open: List<Tag> = [],  // The outermost comes first.
  looks: List<Look> = [],             // One for each open tag, with what it inherits.
}
  claim @looks.size == @open.size and every depth, look in @looks {
    look.background == background_in(@open[..depth + 1], @styles)
      and look.is_hidden == is_hidden_in(@open[..depth + 1], @styles)
      and look.is_deleted == is_deleted_in(@open[..depth + 1], @styles)
      and look.is_raised == is_raised_in(@open[..depth + 1], @styles)
      and look.visibility == visibility_in(@open[..depth + 1], @styles)
  }

pub fn Nesting.new(take styles: Styles) -> Nesting {
  claim result.open.is_empty() and identical(result.styles, styles)

  Nesting { styles }
}

fn Nesting.look(self) -> Look {
  @looks.last() else Look { background: :paper, is_hidden: false, visibility: :visible }
}

pub fn Nesting.is_highlighted(self) -> Bool {
  claim result == is_highlighted_in(@open, @styles)

  @look().background == :highlight and not @is_removed()
}

pub fn Nesting.is_removed(self) -> Bool {
  claim result == is_removed_in(@open, @styles)

  look = @look()
  look.is_hidden or look.is_deleted or look.visibility != :visible
}

pub fn Nesting.is_raised(self) -> Bool {
  claim result == is_raised_in(@open, @styles)

  @look().is_raised
}

pub fn Nesting.is_deleted(self) -> Bool { @look().is_deleted }

// Closes an element, and any that were left open inside it.
fn Nesting.close_from(edit self, depth: Size) {
  @open.truncate(depth)
  @looks.truncate(depth)
}

pub fn Nesting.start(edit self, tag: Tag) {
  claim @open == open_after_start(old @open, tag) and identical(@styles, old @styles)

  if is_block(tag.name) { @close_from(depth_before_block(@open, tag.name)) }
  if is_void(tag.name) { return }

  outer = @look()
  @open.push(tag)
  own = own_look(@open, @styles) else panic("a tag has just been opened")
  @looks.push(Look {
    background: if own.background == :clear { outer.background } else { own.background },
    is_hidden: outer.is_hidden or own.is_hidden,
    visibility: if own.visibility == :inherited { outer.visibility } else { own.visibility },
    is_deleted: outer.is_deleted or own.is_deleted,
    is_raised: outer.is_raised or own.is_raised,
  })
}

pub fn Nesting.end(edit self, name: Str) {
  claim @open == open_after_end(old @open, name) and identical(@styles, old @styles)

  @close_from(depth_after_end(@open, name))
}
