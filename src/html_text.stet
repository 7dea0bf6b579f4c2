// Reads HTML as a browser shows it. Of CSS, only an element's own style is followed.
import html
import unicode
import html/appearance

// Returns the text that's shown, with a line feed between its lines.
pub fn read(source: Str) -> Text {
  var page = Page {}
  for token in html.tokenizer(source) {
    match token {
      :start(tag) => page.open(tag)
      :end(name) => page.close(name)
      :text(piece) => page.add(piece)
      :comment(_) => {}
    }
  }

  for name in never_shown { page.close(name) }  // With no end tag, these run to the end.
  page.text.utf8_lossy()
}

const never_shown: List<Text> = [
  "iframe", "noembed", "noframes", "script", "style", "template", "title",
]

// What parts two pieces of text. Where gaps meet, the last of these counts, so cells are on one
// line even if each holds a paragraph.
type Gap = nothing | space | line | cell | row

// `size_before` and `gap_before` are the page's, when the element opened.
data Element {
  gap: Gap,
  is_hidden: Bool,
  is_preformatted: Bool,
  size_before: Size,
  gap_before: Gap,
}

// `gap` comes after `text`. `open_elements` are by name, and `preformatted` counts those that are.
data Page {
  text: List<u8> = [],
  gap: Gap = :nothing,
  open_elements: Map<Text, List<Element>> = Map(),
  preformatted: Size = 0,
}

fn Page.open(edit self, tag: html.Tag) {
  style = appearance.read_style(tag.get("style") else "", tag.get("hidden"))
  element = Element {
    gap: gap_around(tag.name, style),
    is_hidden: style.is_displayed == false or never_shown.has(tag.name),
    is_preformatted: style.keeps_line_breaks else (tag.name is "pre" | "textarea" | "xmp"),
    size_before: @text.size,
    gap_before: @gap,
  }

  @widen_gap(element.gap)
  if element.is_preformatted { @preformatted += 1 }
  @open_elements.get_or_insert(tag.name, []).push(element)
  if html.is_void(tag.name) or (tag.foreign and tag.is_self_closing) { @close(tag.name) }
}

// A hidden element's text is only dropped at its end tag. Without one, it could have ended
// anywhere.
fn Page.close(edit self, name: Str) {
  edit elements = @open_elements.get(name) else return
  element = elements.pop() else return
  if element.is_preformatted { @preformatted -= 1 }
  if element.is_hidden {
    @text.truncate(element.size_before)
    @gap = element.gap_before
  } else {
    @widen_gap(element.gap)
  }
}

fn gap_around(name: Str, style: appearance.Style) -> Gap {
  if style.is_cell { return :cell }
  if style.is_displayed == true {
    return if style.is_block { :line } else { :nothing }
  }

  match name {
    "table" | "tr" => :row
    "td" | "th" => :cell
    else => if appearance.separates_words(name) { :line } else { :nothing }
  }
}

fn Page.widen_gap(edit self, gap: Gap) {
  if Int(gap) > Int(@gap) { @gap = gap }
}

fn Page.add(edit self, piece: Str) {
  for char in piece.chars {
    if char is ' ' | '\t' | '\n' | '\r' | '\u{c}' and @preformatted == 0 {
      @widen_gap(:space)
    } else if not unicode.is_default_ignorable(char) {
      @text.extend(@gap_text(char))
      @text.extend("{char}")
      @gap = :nothing
    }
  }
}

// Cells have no space of their own between them, but need one if neither has a no-break space.
fn Page.gap_text(self, next: Char) -> Str {
  from constants

  match @gap {
    :nothing => ""
    :space => " "
    :cell => if next == '\u{a0}' or @text.ends_with("\u{a0}") { "" } else { " " }
    :line | :row => "\n"
  }
}
