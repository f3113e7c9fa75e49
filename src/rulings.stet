// What the answers to the slips decide, once they've been checked against the mail.
import unicode
import ./doubts { Query }
import ./words { Phrase }

// The positions of a run of words.
pub data Span { start: Size, end: Size } where start < end

// What goes between two words of a poem, with its size in `Word.breaks`.
pub table Spacing | breaks: Size {
  space           | 0
  line_break      | 1
  gap             | 2
}

// What's decided about one message.
pub data Ruling {
  first: Span? = none,  // These two are among the words of the student's letter.
  last: Span? = none,
  spacings: Map<Size, Spacing> = Map(),  // Each is before the poem's word at that position.
  title: Text? = none,
  poet: Text? = none,
  is_dropped: Bool = false,
  is_kept: Bool = false,
  is_ok: Bool = false,
}

pub fn Ruling.is_in_order(self) -> Bool {
  (some(first), some(last)) = (@first, @last) else return true
  first.start <= last.start and first.end <= last.end
}

pub fn Ruling.settles(self, query: Query) -> Bool {
  @is_ok or match query {
    :start_unclear | :title_wrapped | :title_repeated => @first is not none
    :end_unclear => @last is not none
    :title_guessed => @title is not none
    :byline_guessed | :renamed => @poet is not none
    :may_be_note | :both_printed => @is_kept
    else => false
  }
}

pub data Rulings {
  footers: List<Phrase> = [],
  aliases: Map<Text, Text> = Map(),  // The address that each counts as. Both are in lower case.
  by_number: Map<Size, Ruling> = Map(),
}

pub fn Rulings.about(self, number: Size) -> Ruling { @by_number.get(number) else Ruling {} }

pub fn Rulings.counted_address(self, address: Str) -> Text {
  @aliases.get(unicode.lower(address)) else return address
}

// Makes the two addresses, and all that already count as either, count as one.
pub fn Rulings.unite(edit self, first: Str, second: Str) {
  kept = @counted_address(unicode.lower(first))
  merged = @counted_address(unicode.lower(second))
  for _, edit alias in @aliases {
    if alias == merged { alias = kept }
  }

  @aliases[kept] = kept
  @aliases[merged] = kept
}
