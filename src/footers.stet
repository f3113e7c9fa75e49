// Finds where a footer that an answer names begins, in each version of a message.
import ./compare
import ./envelopes { Origin }
import ./quotes
import ./words { Phrase, Word }

// How many words of each version are above its footer.
pub data Cut { formatted: Size, plain: Size }

// A version's words, before it's divided.
type Searchable { words: [Word], is_quoted: List<Bool> }

fn Searchable.of(all: [Word], origin: Origin) -> Searchable {
  Searchable { words: all, is_quoted: quotes.quoted_mail(all, origin) }
}

pub fn find(footers: [Phrase], formatted: [Word], plain: [Word], origin: Origin) -> Cut {
  claim result.formatted <= formatted.size and result.plain <= plain.size
  claim if footers.size == 0 {
    result.formatted == formatted.size and result.plain == plain.size
  }

  var cut = Cut { formatted: formatted.size, plain: plain.size }
  if footers.is_empty() { return cut }

  in_formatted = Searchable.of(formatted, origin)
  in_plain = Searchable.of(plain, origin)
  for footer in footers {
    found = find_one(footer, in_formatted, in_plain)
    cut.formatted = min(cut.formatted, found.formatted)
    cut.plain = min(cut.plain, found.plain)
  }

  cut
}

fn find_one(footer: [Text], formatted: Searchable, plain: Searchable) -> Cut {
  formatted_places = formatted.mentions(footer)
  plain_places = plain.mentions(footer)
  if formatted_places.size != plain_places.size {
    return Cut {
      formatted: formatted_places.first_where(at => formatted.begins_line(footer, at))
        else formatted.words.size,
      plain: plain_places.first_where(at => plain.begins_line(footer, at)) else plain.words.size,
    }
  }

  // The versions mention it in the same places, though the plain one may have gained marks and
  // wraps, and the formatted one may have lost breaks.
  for nth in 0..formatted_places.size {
    cut = Cut { formatted: formatted_places[nth], plain: plain_places[nth] }
    is_wrap = plain.words[cut.plain].suspect is :wrap and formatted.words[cut.formatted].breaks == 0
    if formatted.begins_line(footer, cut.formatted)
        or (plain.begins_line(footer, cut.plain) and not is_wrap) {
      return cut
    }
  }

  Cut { formatted: formatted.words.size, plain: plain.words.size }
}

// Returns each position outside quoted mail at which the footer's letters and digits begin.
fn Searchable.mentions(self, footer: [Text]) -> List<Size> {
  keys = footer.map(text => compare.key(Word { text }))
  var found = List<Size>()
  for start in 0..@words.size - keys.size + 1 {
    if every at, key in keys {
      not @is_quoted[start + at] and compare.key(@words[start + at]) == key
    } {
      found.push(start)
    }
  }

  found
}

fn Searchable.begins_line(self, footer: [Text], at: Size) -> Bool {
  @words[at].breaks > 0 and words.starts_with(@words[at..], footer)
}
