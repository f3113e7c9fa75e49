// What the answers to the slips decide, once they've been checked against the mail.
import unicode
import ./doubts { Query }

// What's decided about one message.
pub data Ruling {
  title: Text? = none,
  poet: Text? = none,
  is_dropped: Bool = false,
  is_kept: Bool = false,
  is_ok: Bool = false,
}

pub fn Ruling.settles(self, query: Query) -> Bool {
  @is_ok or match query {
    :title_guessed => @title is not none
    :byline_guessed | :renamed => @poet is not none
    :may_be_note | :both_kept => @is_kept
    else => false
  }
}

pub data Rulings {
  aliases: Map<Text, Text> = Map(),  // The address that each counts as. Both are in lower case.
  by_number: Map<Size, Ruling> = Map(),
}

pub fn Rulings.about(self, number: Size) -> Ruling { @by_number.get(number) else Ruling {} }

pub fn Rulings.counted_address(self, address: Str) -> Text {
  @aliases.get(unicode.lower(address)) else return address
}

// Makes the two addresses, and all that already count as either, count as one.
pub fn Rulings.unite(edit self, first: Str, second: Str) {
  kept = @counted_address(unicode.lower(first))
  merged = @counted_address(unicode.lower(second))
  for _, edit alias in @aliases {
    if alias == merged { alias = kept }
  }

  @aliases[kept] = kept
  @aliases[merged] = kept
}
