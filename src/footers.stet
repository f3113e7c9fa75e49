// Finds where a footer that an answer names begins, in each version of a message.
import ./compare
import ./envelopes { Origin }
import ./quotes
import ./words { Phrase, Word }

// How many words of each version are above its footer.
pub data Cut { formatted: Size, plain: Size }

type Version { words: [Word], is_quoted: List<Bool> }

pub fn find(footers: [Phrase], formatted: [Word], plain: [Word], origin: Origin) -> Cut {
  claim result.formatted <= formatted.size and result.plain <= plain.size
  claim if footers.size == 0 {
    result.formatted == formatted.size and result.plain == plain.size
  }

  var cut = Cut { formatted: formatted.size, plain: plain.size }
  if footers.is_empty() { return cut }

  rich = Version { words: formatted, is_quoted: quotes.quoted_mail(formatted, origin) }

  bare = Version { words: plain, is_quoted: quotes.quoted_mail(plain, origin) }
  for footer in footers {
    found = find_one(footer, rich, bare)
    cut.formatted = min(cut.formatted, found.formatted)
    cut.plain = min(cut.plain, found.plain)
  }

  cut
}

fn find_one(footer: [Text], rich: Version, bare: Version) -> Cut {
  in_rich = rich.mentions(footer)
  in_bare = bare.mentions(footer)
  if in_rich.size != in_bare.size {
    return Cut {
      formatted: in_rich.first_where(at => rich.begins_line(footer, at)) else rich.words.size,
      plain: in_bare.first_where(at => bare.begins_line(footer, at)) else bare.words.size,
    }
  }

  // The versions mention it in the same places, though the plain one may have gained marks and
  // wraps, and the formatted one may have lost breaks.
  for nth, formatted in in_rich {
    plain = in_bare[nth]
    is_wrap = bare.words[plain].suspect is :wrap and rich.words[formatted].breaks == 0
    if rich.begins_line(footer, formatted) or (bare.begins_line(footer, plain) and not is_wrap) {
      return Cut { formatted, plain }
    }
  }

  Cut { formatted: rich.words.size, plain: bare.words.size }
}

// Returns each position outside quoted mail at which the footer's letters and digits begin.
fn Version.mentions(self, footer: [Text]) -> List<Size> {
  keys = footer.map(text => compare.key(Word { text }))
  var found = List<Size>()
  for start in 0..@words.size - keys.size + 1 {
    if every at, key in keys {
      not @is_quoted[start + at] and compare.key(@words[start + at]) == key
    } {
      found.push(start)
    }
  }

  found
}

fn Version.begins_line(self, footer: [Text], at: Size) -> Bool {
  @words[at].breaks > 0 and words.starts_with(@words[at..], footer)
}
