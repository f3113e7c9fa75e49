// Reads the formatted version of a message, with the lines and indents that its poet saw on screen.
import unicode
import ./envelopes { Origin }
import ./mail { Tag, Token }
import ./regions { Region }
import ./style { Style, attribute, is_block_name }
import ./words { Word, Writer }

type Element { name: Text, style: Style, region: Region, next_number: Int }

type Screen {
  writer: Writer,
  origin: Origin,
  has_shown_forward_banner: Bool = false,
  open_elements: List<Element> = [],
  is_line_begun: Bool = false,
  is_gap_due: Bool = false,    // A paragraph's margin comes before the next line.
  is_space_due: Bool = false,  // Any run of ordinary white space shows as one space.
  first_line_indent: Int = 0,
  item_label: Text = "",  // The number or bullet that the next line begins with.
}

pub fn read(tokens: [Token], origin: Origin = Origin {}) -> List<Word> {
  var screen = Screen { writer: Writer.new(), origin }
  for token in tokens {
    match token {
      :open(tag) => screen.open(tag)
      :close(name) => screen.close(name)
      :text(text) => screen.add(text)
    }
  }

  (take screen.writer).finish()
}

fn Screen.style(self) -> Style { @open_elements.last()?.style else Style.of_page() }
fn Screen.region(self) -> Region { @open_elements.last()?.region else :own }

fn Screen.open(edit self, tag: Tag) {
  look = @style().of_child(tag)
  if not look.is_hidden and look.is_block {
    // The end tags of these two may be left out.
    innermost = @open_elements.last()?.name else ""
    if (innermost == "p" and is_block_name(tag.name)) or (innermost == "li" and tag.name == "li") {
      @close_innermost()
      return @open(tag)
    }

    @end_line()
    if look.has_gap_above { @is_gap_due = true }
    @first_line_indent = look.first_line_indent
  }

  if tag.name is not "br" | "img" | "hr" | "meta" | "link" | "wbr" | "input" | "col" | "base" {
    @open_elements.push(Element {
      name: tag.name,
      style: look,
      region: @region().of_child(tag),
      next_number: number(tag, "start") else 1,
    })
  }

  if not look.is_hidden { @add_content_of(tag) }
}

// Mail programs turn some of what was typed into elements, such as "1." into a list.
fn Screen.add_content_of(edit self, tag: Tag) {
  match tag.name {
    "br" => @break_line()
    "td" | "th" => @is_space_due = true
    "li" => @item_label = @next_item_label(tag)
    "img" if is_emoji(tag) => @add(attribute(tag, "alt"))
    else => {}
  }
}

// Any other picture is described in words, or by its file's name.
fn is_emoji(tag: Tag) -> Bool {
  description = attribute(tag, "alt")
  tag.attributes.has("data-emoji")
    or attribute(tag, "class").contains("emoji")
    or (not description.is_ascii()
      and not description.char_list().any(char => unicode.is_letter(char)))
}

fn Screen.next_item_label(edit self, item: Tag) -> Text {
  numbering = @style().numbering
  edit list = @open_elements.last_where(element => element.name is "ol" | "ul") else return "• "
  shown = number(item, "value") else list.next_number
  list.next_number = shown + 1
  if list.name == "ol" { "{numbering.text(shown)}. " } else { "• " }
}

// A browser ignores a number that doesn't fit in 32 bits.
fn number(tag: Tag, name: Str) -> Int? { try i32.of(try attribute(tag, name).trim().to_int()) }

// Closing an element closes whatever was left open inside it.
fn Screen.close(edit self, name: Str) {
  depth = @open_elements.find_last_where(element => element.name == name) else return
  while @open_elements.size > depth { @close_innermost() }
}

fn Screen.close_innermost(edit self) {
  element = @open_elements.pop() else panic("no element is open")
  if element.style.is_block and not element.style.is_hidden {
    @end_line()
    if element.style.has_gap_below { @is_gap_due = true }
    @first_line_indent = 0
    @item_label = ""
  }

  if element.name == "blockquote" { @leave_wrapper() }
}

// What's below a reply's blockquote is the student's, but all of a forward's wrapper is quoted
// mail.
fn Screen.leave_wrapper(edit self) {
  if @origin.is_forward or @has_shown_forward_banner { return }
  for edit element in reverse @open_elements {
    if element.region is not :wrapper { break }
    element.region = :own
  }
}

fn Screen.add(edit self, text: Str) {
  look = @style()
  if look.is_hidden { return }
  region = @region()
  @writer.appending = region.appended
  if region.is_forward_banner(text) { @has_shown_forward_banner = true }

  for char in text.chars {
    if char == '\r' and look.keeps_breaks() { continue }
    if char == '\n' and look.keeps_breaks() {
      @break_line()
    } else if char is ' ' | '\t' | '\n' | '\r' and not look.keeps_spaces() {
      @is_space_due = true
    } else {
      if not @is_line_begun {
        @begin_line(look.indent)
      } else if @is_space_due {
        @writer.add_spaces(1)
      }

      @is_space_due = false
      @writer.add_char(char)
    }
  }
}

fn Screen.begin_line(edit self, indent: Int) {
  if @is_gap_due {
    @writer.break_line()
    @writer.suspect(:padding)
  }

  @writer.add_spaces(max(indent + @first_line_indent, 0))
  @writer.add(replace(edit @item_label, ""))
  @is_line_begun = true
  @is_gap_due = false
  @first_line_indent = 0
}

fn Screen.break_line(edit self) {
  @writer.break_line()
  @is_line_begun = false
}

// The edge of a block ends a line, but never makes a blank one.
fn Screen.end_line(edit self) {
  if @is_line_begun { @break_line() }
}
