// Reads both versions of a message, and separates what the student wrote from what was added.
import ./envelopes { Origin }
import ./footers
import ./formatted
import ./mail { Message, Plain }
import ./plain
import ./quotes { Parts }
import ./words { Phrase, Word }

// `rich` is from the formatted version, and `bare` from the plain one.
pub data Versions { rich: Parts, bare: Parts, rich_footer: List<Word>, bare_footer: List<Word> }

pub fn read(message: Message, origin: Origin, named: [Phrase]) -> Versions {
  // Each footer is the end of its version, and the rest is divided as if it had never been added.
  spec rich_words = formatted.read(message.formatted, origin)
  spec bare_words = plain.read(message.plain else Plain { text: "" })
  claim result.rich_footer.size <= rich_words.size and result.bare_footer.size <= bare_words.size
  spec rich_size = rich_words.size - result.rich_footer.size
  spec bare_size = bare_words.size - result.bare_footer.size
  claim result.rich_footer == rich_words[rich_size..]
    and result.bare_footer == bare_words[bare_size..]
  claim result.rich == quotes.split(rich_words[..rich_size], origin)
  claim result.bare == quotes.split(bare_words[..bare_size], origin)
  claim named.size > 0 or not result.has_footer()

  rich = formatted.read(message.formatted, origin)
  bare = plain.read(message.plain else Plain { text: "" })
  cut = footers.find(named, rich, bare, origin)
  Versions {
    rich: quotes.split(rich[..cut.formatted], origin),
    bare: quotes.split(bare[..cut.plain], origin),
    rich_footer: copy rich[cut.formatted..],
    bare_footer: copy bare[cut.plain..],
  }
}

// What the student wrote, in the version that supplies the words.
pub fn Versions.letter(self) -> [Word] {
  if @rich.own.is_empty() { @bare.own } else { @rich.own }
}

pub fn Versions.has_footer(self) -> Bool {
  not @rich_footer.is_empty() or not @bare_footer.is_empty()
}
