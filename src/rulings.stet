// What the answers to the slips decide, once they've been checked against the mail.

// What's decided about one message.
pub data Ruling { is_dropped: Bool = false }

pub data Rulings { by_number: Map<Size, Ruling> = Map() }

pub fn Rulings.about(self, number: Size) -> Ruling { @by_number.get(number) else Ruling {} }
