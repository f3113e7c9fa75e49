// What an HTML element does to the spacing of the text inside it.
import ./mail { Tag }
import ./numbering { Numbering }

table WhiteSpace | keeps_breaks: Bool | keeps_spaces: Bool {
  collapsed      | false              | false
  lines          | true               | false
  preserved      | true               | true
}

pub type Style {
  pub readonly is_block: Bool = false,
  pub readonly has_gap_above: Bool = false,
  pub readonly has_gap_below: Bool = false,
  pub readonly first_line_indent: Int = 0,

  // These are inherited by the elements inside.
  pub readonly indent: Int = 0,
  pub readonly is_hidden: Bool = false,
  pub readonly numbering: Numbering = :digits,
  white_space: WhiteSpace = :collapsed,
}

pub fn Style.of_page() -> Style { Style {} }
pub fn Style.keeps_breaks(self) -> Bool { @white_space.keeps_breaks }
pub fn Style.keeps_spaces(self) -> Bool { @white_space.keeps_spaces }

const paragraph_names: List<Text> = ["p", "h1", "h2", "h3", "h4", "h5", "h6", "pre"]
const indented_names: List<Text> = ["blockquote", "ul", "ol", "dd"]

const other_block_names: List<Text> = [
  "div", "li", "dl", "dt", "hr", "table", "tr", "center", "section", "article", "header", "footer",
  "address", "aside", "caption", "details", "dir", "fieldset", "figcaption", "figure", "form",
  "hgroup", "legend", "main", "menu", "nav", "summary",
]

pub fn is_block_name(name: Str) -> Bool {
  paragraph_names.has(name) or indented_names.has(name) or other_block_names.has(name)
}

const hidden_names: List<Text> = ["title", "style", "script", "template", "xml"]

// One press of a mail program's indent button moves the text by 40 pixels, or four columns.
const pixels_per_column = 10.0
const indent_step = 4

// No screen shows an indent this deep. Without a limit, a few bytes could ask for billions of
// spaces.
const deepest_indent = 200

// A smaller margin only loosens the lines, and doesn't read as a gap.
const smallest_gap_pixels = 8.0

pub fn Style.of_child(self, tag: Tag) -> Style {
  css = declarations(tag)
  is_paragraph = paragraph_names.has(tag.name)
  is_indented = indented_names.has(tag.name)
  is_block =
    tag.name != "br" and (displays_block(css.get("display") else "") else is_block_name(tag.name))

  // Outlook makes each line a paragraph, and its style sheet takes their margins away.
  is_spaced = is_paragraph and not attribute(tag, "class").contains("Mso")
  usual_gap = if is_spaced { smallest_gap_pixels } else { 0.0 }
  usual_indent = if is_indented { F64(indent_step) * pixels_per_column } else { 0.0 }
  left = (edge(css, "margin", :left) else usual_indent) + (edge(css, "padding", :left) else 0.0)

  Style {
    is_block,
    has_gap_above: is_block
      and (tag.name == "hr" or (edge(css, "margin", :top) else usual_gap) >= smallest_gap_pixels),
    has_gap_below: is_block
      and (edge(css, "margin", :bottom) else usual_gap) >= smallest_gap_pixels,
    first_line_indent: columns(pixels(css.get("text-indent") else "") else 0.0),
    indent: if is_block { (@indent + columns(left)).clamp(0, deepest_indent) } else { @indent },
    is_hidden: @is_hidden or hidden_names.has(tag.name) or css.get("display") == "none",
    numbering: numbering.named(css.get("list-style-type") else attribute(tag, "type"))
      else if tag.name == "ol" { :digits } else { @numbering },
    white_space: white_space(css.get("white-space") else "")
      else if tag.name == "pre" { :preserved } else { @white_space },
  }
}

table displays_block(value: Str) -> Bool? {
  "block" or "flex" or "grid" => true
  "inline"                    => false
  else                        => none
}

table white_space(value: Str) -> WhiteSpace? {
  "pre" or "pre-wrap" or "break-spaces" => :preserved
  "pre-line"                            => :lines
  "normal" or "nowrap"                  => :collapsed
  else                                  => none
}

pub fn attribute(tag: Tag, name: Str) -> Str { tag.attributes.get(name) else "" }

fn declarations(tag: Tag) -> Map<Text, Text> {
  var css = Map<Text, Text>()
  for declaration in attribute(tag, "style").lower_ascii().split(';') {
    if declaration.cut(':') is (name, some(value)) {
      css[name.trim()] = value.trim().trim_suffix("!important").trim()
    }
  }

  css
}

// A shorthand such as `margin: 0 0 0 40px` has one to four values, and these are each side's place.
table Side | places: [Size; 4] {
  top      | [0, 0, 0, 0]
  bottom   | [0, 0, 2, 2]
  left     | [0, 1, 1, 3]
}

fn edge(css: Map<Text, Text>, property: Str, side: Side) -> F64? {
  if css.get("{property}-{side.name}") is some(value) { return pixels(value) }
  values = (try css.get(property)).words().list()
  pixels(values[try side.places.get(values.size - 1)])
}

table Unit | pixels: F64 | suffix: Str {
  pixel    | 1.0         | "px"
  point    | 1.333       | "pt"
  root_em  | 16.0        | "rem"
  em       | 16.0        | "em"
  inch     | 96.0        | "in"
  cm       | 37.8        | "cm"
  mm       | 3.78        | "mm"
  unitless | 1.0         | ""
}

fn pixels(length: Str) -> F64? {
  unit = try Unit.all.first_where(each => length.ends_with(each.suffix))
  (try length.trim_suffix(unit.suffix).to_float()) * unit.pixels
}

fn columns(width: F64) -> Int {
  (width / pixels_per_column).round().to_int_clamped(-deepest_indent, deepest_indent)
}
