// Finds a poem's title in a subject such as "Poetry homework: Rain (revised) - Ana Ruiz".
import unicode
import ./phrases { is_name, key, keys }

pub data Subject {
  title: Text,  // This is empty if the subject only says that there's a poem.
  is_reply: Bool,
  is_forward: Bool,  // A reply to a forward isn't one.
  thread: Text,      // The whole subject after any "Re:", "Fwd:" or tag, in lower case.
}

// `is_answer` says whether the message's other headers show that it's a reply.
pub fn parse(subject: Str, poet: Str, is_answer: Bool = false) -> Subject {
  var rest = unicode.words(subject), is_reply = false, is_forward = false
  while rest.find_where(word => not is_tag(word)) is some(at) {
    (prefix, some(joined)) = rest[at].cut(':') else break
    if prefix.lower_ascii() is not "re" | "fwd" | "fw" { break }
    if prefix.lower_ascii() != "re" and not is_reply { is_forward = true }

    // In a new message, "Re:birth" is a title.
    if not joined.is_empty() and not is_answer { break }
    if prefix.lower_ascii() == "re" { is_reply = true }
    rest.remove_range(0, at + 1)
    if not joined.is_empty() { rest.insert(0, joined) }
  }

  thread = unicode.lower(rest[rest.find_where(word => not is_tag(word)) else 0..].join(" "))
  parts = split_parts(rest)
  first = parts.find_where(part => not is_label(part, poet))
    else return Subject { title: "", is_reply, is_forward, thread }
  last = parts.find_last_where(part => not is_label(part, poet)) else first
  var title = parts[first..last + 1].join(" ")
  if last + 1 < parts.size { title = title.trim_suffix(":").trim_suffix(",") }
  Subject { title: unquoted(title), is_reply, is_forward, thread }
}

// A mail server or a list may put one such as "[EXTERNAL]" before any subject.
fn is_tag(word: Str) -> Bool { word.starts_with("[") and word.ends_with("]") }

// Splits the subject wherever a title could begin or end.
fn split_parts(all: [Str]) -> List<Text> {
  var parts = List<Text>(), follows_end = true
  for word in all {
    stands_alone = word is "-" | "–" | "—" | "|" or is_revision_mark(key(word))
    opens = word == "by" or ["(", "[", "\"", "“"].any(mark => word.starts_with(mark))
    if follows_end or stands_alone or opens {
      parts.push(word)
    } else {
      parts[parts.size - 1].add(" {word}")
    }

    follows_end = stands_alone or [":", ",", ")", "]", "\"", "”"].any(mark => word.ends_with(mark))
  }

  parts
}

fn is_revision_mark(word: Str) -> Bool {
  word is "revised" | "revision" | "updated" | "corrected"
    or (word.strip_prefix("v") is some(number) and number.to_u64() is not none)
}

// A form's name is among these, since one poet's two haiku aren't revisions of each other.
const labels: List<Text> = [
  "poem", "poems", "poetry", "anthology", "assignment", "homework", "submission", "draft",
  "version", "period", "english", "subject", "external", "untitled", "haiku", "sonnet", "limerick",
  "final",
]

const fillers: List<Text> = [
  "a", "the", "my", "your", "our", "for", "of", "from", "by", "here", "heres", "is", "class", "new",
  "no", "first", "second", "another", "late",
]

// Says whether a part of the subject describes the message, and isn't a title.
fn is_label(part: Str, poet: Str) -> Bool {
  found = keys(part)
  name = found.filter(word => word != "by" and word != "from")
  if part is "-" | "–" | "—" | "|" or (found.size > 1 and is_name(name, poet)) { return true }

  is_telling = found.any(word => labels.has(word) or is_revision_mark(word))
  is_telling and found.all(word => {
    labels.has(word)
      or fillers.has(word)
      or is_revision_mark(word)
      or word.to_u64() is not none
      or is_name([word], poet)
      or is_name([word.trim_suffix("s")], poet)
  })
}

fn unquoted(title: Str) -> Text {
  for (opening, closing) in [("\"", "\""), ("“", "”")] {
    inside = title.strip_prefix(opening)?.strip_suffix(closing) else continue
    if not inside.contains(closing) { return inside }
  }

  title
}
