// Gathers the parts of a message that aren't its poem. set_aside writes them out.
import ./compare { covers, has_words_of }
import ./mail { Message }
import ./recovery { Recovery }
import ./text_facts { ink }
import ./versions { Versions }
import ./words { Word, one_line, wording }

pub table Kind   | label: Str | is_above_poem: Bool = false {
  damage         | "Damaged"  | true
  greeting       | "Greeting" | true
  poem           | "Text"
  byline         | "Byline"
  sign_off       | "Sign-off"
  appended       | "Quotation or signature"
  other_appended | "The other version's quotation or signature"
  footer         | "Footer"
  other_footer   | "The other version's footer"
  plain_version  | "Plain version"
  attachments    | "Attachments"
  title          | "Title"
  poet           | "Name"
}

pub data Aside { kind: Kind, text: Text }

// Says whether one of the asides has exactly these words' characters.
pub spec fn lists(asides: [Aside], part: [Word]) -> Bool {
  wording(part).size == 0 or any each in asides { ink(each.text) == wording(part) }
}

pub spec fn keeps_byline(asides: [Aside], poet: Str, byline: Str) -> Bool {
  poet.contains(byline) or any each in asides { each.text == byline }
}

// Each part that the poem doesn't come from is listed, unless the other version has all its words.
pub spec fn lists_the_rest(asides: [Aside], sent: Versions) -> Bool {
  (sent.formatted.own.size == 0
      or covers(sent.formatted.own, sent.plain.own)
      or lists(asides, sent.plain.own))
    and lists_both(asides, sent.formatted.appended, sent.plain.appended)
    and lists_both(asides, sent.formatted.footer, sent.plain.footer)
}

spec fn lists_both(asides: [Aside], part: [Word], twin: [Word]) -> Bool {
  lists_either(asides, part, twin) and lists_either(asides, twin, part)
}

spec fn lists_either(asides: [Aside], part: [Word], twin: [Word]) -> Bool {
  lists(asides, part) or (covers(twin, part) and lists(asides, twin))
}

// `poet` is the name that will be printed.
pub fn gather(message: Message, sent: Versions, found: Recovery, poet: Str) -> List<Aside> {
  claim lists(result, found.opening)
    and lists(result, found.preamble)
    and lists(result, found.closing)
  claim lists_the_rest(result, sent)
  claim keeps_byline(result, poet, found.heading.byline else "")

  byline = found.heading.byline else ""
  var asides: List<Aside> = [
    Aside { kind: :damage, text: one_line(message.damage else "") },
    aside(:greeting, found.opening),
    aside(:greeting, found.preamble),
    Aside { kind: :byline, text: if poet.contains(byline) { "" } else { byline } },
    aside(:sign_off, found.closing),
  ]
  asides.extend(left_over(sent, found.queries.has(:versions_differ)))
  asides.push(Aside { kind: :attachments, text: one_line(message.attachments.join(", ")) })
  prove lists(asides, found.opening)
    and lists(asides, found.preamble)
    and lists(asides, found.closing)
  prove lists_the_rest(asides, sent)
  asides.filter(each => not each.text.is_empty())
}

// Lists a title or a name that an answer takes the place of, unless it's listed already.
pub fn add_displaced(edit asides: List<Aside>, kind: Kind, own: Str, answer: Str) {
  if answer != own and not asides.any(each => each.text == own) {
    asides.push(Aside { kind, text: own })
  }
}

// Lists words that won't be printed after all, in their place below the greeting.
pub fn insert_poem(edit asides: List<Aside>, poem: [Word]) {
  claim lists(asides, poem)
  claim every each in old asides { asides.has(each) }

  if poem.is_empty() { return }
  asides.insert(asides.count(each => each.kind.is_above_poem), aside(:poem, poem))
}

// What the poem wasn't recovered from.
fn left_over(sent: Versions, versions_differ: Bool) -> List<Aside> {
  claim lists_the_rest(result, sent)

  used = sent.used()
  unused = sent.unused()
  var asides = twin_asides(:appended, :other_appended, used.appended, unused.appended)
    + twin_asides(:footer, :other_footer, used.footer, unused.footer)

  // If the unused version has words of the student's, it's the plain one.
  if versions_differ or not has_words_of(used.own, unused.own) {
    asides.push(aside(:plain_version, unused.own))
  }

  asides
}

// The unused version of a part is only left out if the used one has all of its words.
fn twin_asides(kind: Kind, other_kind: Kind, used: [Word], unused: [Word]) -> List<Aside> {
  claim lists_both(result, used, unused)

  if used.is_empty() { return [aside(kind, unused)] }
  var asides: List<Aside> = [aside(kind, used)]
  if not has_words_of(used, unused) { asides.push(aside(other_kind, unused)) }

  asides
}

fn aside(kind: Kind, found: [Word]) -> Aside {
  claim ink(result.text) == wording(found)

  Aside { kind, text: words.as_text(found) }
}
