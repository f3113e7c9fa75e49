// Groups words into lines.
import ./text_facts { ink }
import ./words { Word, wording }

pub data Line { words: List<Word> } where words.size > 0

pub spec fn words_of(lines: [Line]) -> [Word] { lines.flat_map(line => line.words) }

pub fn split(all: [Word]) -> List<Line> {
  claim words_of(result) == all

  var found = List<Line>(), start = 0
  for at, word in all {
    if word.breaks > 0 and at > start {
      found.push(Line { words: copy all[start..at] })
      start = at
    }
  }

  if start < all.size { found.push(Line { words: copy all[start..] }) }
  found
}

pub fn join(lines: [Line]) -> List<Word> {
  claim result == words_of(lines)

  lines.flat_map(line => line.words)
}

pub fn word_count(lines: [Line]) -> Size {
  claim result == words_of(lines).size

  lines.sum(line => line.words.size)
}

// Divides a poem at each of its gaps, and nowhere else.
pub fn stanzas(poem: [Line]) -> List<[Line]> {
  claim result.flat_map(stanza => stanza) == poem
  claim every stanza in result {
    stanza.size > 0 and every at in 1..stanza.size { stanza[at].words[0].breaks <= 1 }
  }

  claim every at in 1..result.size { result[at][0].words[0].breaks > 1 }

  var found = List<[Line]>(), start = 0
  for at, line in poem {
    if line.follows_gap() and at > start {
      found.push(poem[start..at])
      start = at
    }
  }

  if start < poem.size { found.push(poem[start..]) }
  found
}

pub fn Line.indent(self) -> Size { @words[0].spaces }
pub fn Line.follows_gap(self) -> Bool { @words[0].breaks > 1 }

// Says whether it was put together from several rows by a guess.
pub fn Line.was_joined(self) -> Bool { @words.any(word => word.doubts.has(:wrap_joined)) }

// The line without its indent.
pub fn Line.text(self) -> Text {
  claim ink(result) == wording(@words)

  words.as_text(@words).trim_start()
}
