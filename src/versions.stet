// Reads both versions of a message, and separates what the student wrote from what was added.
import ./compare { is_plain_used }
import ./envelopes { Origin }
import ./footers
import ./formatted
import ./mail { Message, Plain }
import ./plain
import ./quotes
import ./words { Phrase, Word }

pub data Version {
  own: List<Word>,       // What the student wrote.
  appended: List<Word>,  // Quoted mail and a marked signature.
  footer: List<Word>,    // A footer that an answer names, and all that's below it.
}

pub data Versions { formatted: Version, plain: Version }

pub fn read(message: Message, origin: Origin, named: [Phrase]) -> Versions {
  claim result.formatted.divides(formatted.read(message.formatted, origin), origin)
  claim result.plain.divides(plain.read(message.plain else Plain { text: "" }), origin)
  claim named.size > 0 or not result.has_footer()

  formatted_words = formatted.read(message.formatted, origin)
  plain_words = plain.read(message.plain else Plain { text: "" })
  cut = footers.find(named, formatted_words, plain_words, origin)
  Versions {
    formatted: Version.of(formatted_words, cut.formatted, origin),
    plain: Version.of(plain_words, cut.plain, origin),
  }
}

// The footer is the end of the words, and the rest is divided as if it had never been added.
spec fn Version.divides(self, all: [Word], origin: Origin) -> Bool {
  size = all.size - @footer.size
  size >= 0
    and @footer == all[size..]
    and @own == quotes.split(all[..size], origin).own
    and @appended == quotes.split(all[..size], origin).appended
}

fn Version.of(all: [Word], footer_start: Size, origin: Origin) -> Version {
  parts = quotes.split(all[..footer_start], origin)
  Version { own: parts.own, appended: parts.appended, footer: copy all[footer_start..] }
}

// The version that supplies the poem's words.
pub fn Versions.used(self) -> read Version {
  if is_plain_used(@formatted.own) { @plain } else { @formatted }
}

pub fn Versions.unused(self) -> read Version {
  if is_plain_used(@formatted.own) { @formatted } else { @plain }
}

// What the student wrote, in the version that's used.
pub fn Versions.letter(self) -> [Word] { @used().own }

pub fn Versions.has_footer(self) -> Bool {
  not @formatted.footer.is_empty() or not @plain.footer.is_empty()
}
