// Tells which parts of a formatted version its mail program marked as quoted mail or a signature.
import ./mail { Tag }
import ./style { attribute }
import ./words { Appended }

// Gmail and Proton Mail put a `wrapper` around a blockquote and the line that introduces it. That's
// quoted mail too, but a student who types below the blockquote is still inside it. So in a reply,
// formatted takes the rest of the wrapper as her `own` once the blockquote has closed.
pub table Region | appended: Appended? {
  own            | none
  signature      | :signature
  quotation      | :quotation
  wrapper        | :quotation
}

pub fn Region.of_child(self, tag: Tag) -> Region {
  nested(self, marked_as(tag), is_blockquote: tag.name == "blockquote")
}

// Whatever is quoted inside a wrapper is a quotation, which never becomes the student's. Only her
// own text can hold a wrapper, and its blockquote has the same class without being one.
table nested(outer: Region, mark: Region?, is_blockquote: Bool) -> Region {
  :quotation | _                      | _     => :quotation
  :wrapper   | _                      | true  => :quotation
  :own       | :wrapper               | false => :wrapper
  _          | :wrapper or :quotation | _     => :quotation
  :wrapper   | _                      | _     => :wrapper
  :signature | _                      | _     => :signature
  :own       | :signature             | _     => :signature
  :own       | _                      | _     => :own
}

// A blockquote with no mark is only an indent.
fn marked_as(tag: Tag) -> Region? {
  marks = attribute(tag, "class").words().filter_map(class => class_mark(class))
  if marks.has(:wrapper) { return :wrapper }
  if marks.has(:quotation) or attribute(tag, "type") == "cite" { return :quotation }
  if marks.has(:signature) or attribute(tag, "id") == "Signature" { :signature } else { none }
}

table class_mark(class: Str) -> Region? {
  "gmail_quote" or "protonmail_quote" => :wrapper
  "moz-cite-prefix" or "yahoo_quoted" => :quotation
  "gmail_signature" or "gmail_signature_prefix" or "moz-signature" => :signature
  else                                => none
}

// A forward's subject may have been changed, but its banner has dashes in any language.
pub fn Region.is_forward_banner(self, text: Str) -> Bool {
  self is :wrapper and text.trim_start().starts_with("---")
}
