// What the answers to the slips decide, once they've been checked against the mail.
import ./doubts { Query }

// What's decided about one message.
pub data Ruling {
  title: Text? = none,
  poet: Text? = none,
  is_dropped: Bool = false,
  is_kept: Bool = false,
  is_ok: Bool = false,
}

pub fn Ruling.settles(self, query: Query) -> Bool {
  @is_ok or match query {
    :title_guessed => @title is not none
    :byline_guessed | :renamed => @poet is not none
    :may_be_note | :both_kept => @is_kept
    else => false
  }
}

pub data Rulings { by_number: Map<Size, Ruling> = Map() }

pub fn Rulings.about(self, number: Size) -> Ruling { @by_number.get(number) else Ruling {} }
