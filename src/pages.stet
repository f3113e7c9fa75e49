// Divides blocks of rows, such as stanzas, among pages.

// How many rows a page holds.
pub type Room = Int where 1 <= it <= 1000

// What a page's last row is in the middle of.
pub type Ending = mid_block | between_blocks | finished

// `head` is printed above `rows`. It has the running head and its blank row, if the page has those.
pub data Page { head: List<Text>, rows: List<Text>, ending: Ending }

// Each page after the first opens with `head`, where there's room for it.
pub fn paginate(blocks: [List<Text>], room: Room, head: [Text] = []) -> List<Page> {
  // Every row is there once and in order, and only blank ones are added.
  claim filled(rows_of(result)) == filled(joined(blocks))
  claim every page in result { 0 < page.rows.size <= room - page.head.size }

  // A block that fits on a page is whole on one.
  claim every block in blocks {
    if 0 < block.size <= room { is_on_one_page(result, block) }
  }

  // The first block is at the top of the first page.
  claim if blocks.size > 0 and blocks[0].size > 0 {
    result.size > 0 and result[0].rows[0] == blocks[0][0]
  }

  // Only the first page lacks the head and its blank row, unless a page has no room for them.
  claim if result.size > 0 { result[0].head.size == 0 }
  claim every at in 1..result.size { has_due_head(result[at], blocks, room, head) }

  // The pages are the roll, cut where each is full.
  claim rows_of(result) == place(blocks, room, head).rows
  claim every at in 0..result.size - 1 { result[at].head.size + result[at].rows.size == room }

  // A page's ending says whether it's the last, and whether a block runs over its foot.
  claim every at, page in result { (page.ending is :finished) == (at == result.size - 1) }
  claim every at in 0..result.size - 1 {
    (result[at].ending is :mid_block)
      == runs_over(blocks, place(blocks, room, head).starts, rows_of(result[..at + 1]).size)
  }

  roll = place(blocks, room, head)
  pages = roll.cut()
  prove every at in 0..blocks.size {
    if 0 < blocks[at].size <= room { is_on_one_page(pages, blocks[at]) }
  } by {
    spec start = roll.starts[at]
    spec found = range_list(0, pages.size)
      .first_where(page => takes_in(roll.sheets[page], start, blocks[at].size))
    prove found is some(page)
      and holds_at(pages[page].rows, start - roll.sheets[page].top, blocks[at])
  }

  prove every at in 1..pages.size { has_due_head(pages[at], blocks, room, head) } by {
    spec found = range_list(0, blocks.size).first_where(
      block => opens(roll.sheets[at], roll.starts[block], blocks[block].size, room, head)
    )
    prove found is some(block)
      and (blocks[block].size > room or holds_at(pages[at].rows, 0, blocks[block]))
  }

  pages
}

pub spec fn rows_of(pages: [Page]) -> [Text] { pages.flat_map(page => page.rows) }
pub spec fn joined(blocks: [List<Text>]) -> [Text] { blocks.flat_map(block => block) }
pub spec fn filled(rows: [Text]) -> [Text] { rows.filter(row => row.size > 0) }

pub spec fn is_on_one_page(pages: [Page], block: [Text]) -> Bool {
  any page in pages {
    any top in 0..page.rows.size { holds_at(page.rows, top, block) }
  }
}

spec fn has_due_head(page: Page, blocks: [List<Text>], room: Int, head: [Text]) -> Bool {
  if head.size == 0 or is_crowded(page, blocks, room, head.size) {
    page.head.size == 0
  } else if is_crowded(page, blocks, room, head.size + 1) {
    page.head == head
  } else {
    page.head == head + [""]
  }
}

// Says whether this many rows at the top would fill the page, or split a block that fits on it.
spec fn is_crowded(page: Page, blocks: [List<Text>], room: Int, taken: Int) -> Bool {
  taken >= room or any block in blocks {
    room - taken < block.size <= room and holds_at(page.rows, 0, block)
  }
}

// Says whether one of the blocks has rows on both sides of a cut in the roll.
spec fn runs_over(blocks: [List<Text>], starts: [Size], foot: Int) -> Bool {
  any at in 0..min(starts.size, blocks.size) { starts[at] < foot < starts[at] + blocks[at].size }
}

// All the rows, as on one long roll of paper that's cut into sheets.
data Roll { rows: List<Text>, starts: List<Size>, sheets: List<Sheet> }

// The part of the roll that goes on one page. The last one's foot may be past the end.
data Sheet { head: List<Text>, top: Size, foot: Size, opens_mid_block: Bool }

fn Roll.cut(self) -> List<Page> {
  proved require are_adjoining(@sheets, @rows.size) and last_foot(@sheets) >= @rows.size
  claim rows_of(result) == @rows and result.size == @sheets.size
  claim every at, sheet in @sheets {
    result[at].head == sheet.head
      and result[at].rows == @rows[sheet.top..min(sheet.foot, @rows.size)]
      and result[at].ending == @ending(at)
  }

  claim every at, sheet in @sheets { rows_of(result[..at]).size == sheet.top }

  var pages = List<Page>()
  for at, sheet in @sheets {
    invariant pages.size == at
      and rows_of(pages) == @rows[..min(last_foot(@sheets[..at]), @rows.size)]
    invariant every done in 0..at { rows_of(pages[..done]).size == @sheets[done].top }

    rows = @rows[sheet.top..min(sheet.foot, @rows.size)]
    pages.push(Page { head: sheet.head, rows, ending: @ending(at) })
  }

  pages
}

fn Roll.ending(self, at: Size) -> Ending {
  next = @sheets.get(at + 1) else return :finished
  if next.opens_mid_block { :mid_block } else { :between_blocks }
}

fn place(blocks: [List<Text>], room: Room, head: [Text]) -> Roll {
  claim result.starts.size == blocks.size

  claim filled(result.rows) == filled(joined(blocks))
  claim if blocks.size > 0 { result.starts[0] == 0 }

  // Every block is there whole.
  claim every at in 0..blocks.size { holds_at(result.rows, result.starts[at], blocks[at]) }

  // One that fits on a page begins and ends on the same page.
  claim every at in 0..blocks.size {
    if 0 < blocks[at].size <= room {
      any sheet in result.sheets { takes_in(sheet, result.starts[at], blocks[at].size) }
    }
  }

  // They're in order, and apart unless a page ends between them.
  claim every at in 1..blocks.size {
    follows(result.starts[at], result.starts[at - 1] + blocks[at - 1].size, result.sheets)
  }

  // The sheets take up the whole roll, and each has a page's room.
  claim are_adjoining(result.sheets, result.rows.size) and have_room(result.sheets, room)
  claim last_foot(result.sheets) >= result.rows.size
  claim every sheet in result.sheets {
    sheet.opens_mid_block == runs_over(blocks, result.starts, sheet.top)
  }

  claim every at in 1..result.sheets.size {
    any block in 0..blocks.size {
      opens(result.sheets[at], result.starts[block], blocks[block].size, room, head)
    }
  }

  var roll = Roll { rows: [], starts: [], sheets: [] }
  for at, block in blocks {
    invariant filled(roll.rows) == filled(joined(blocks[..at]))
    invariant if at == 0 {
      roll.sheets.size == 0
    } else {
      roll.starts[0] == 0 and roll.rows.size == roll.starts[at - 1] + blocks[at - 1].size
    }

    start = next_start(roll.rows.size, last_foot(roll.sheets), block.size, room)
    roll.rows.grow_to(start, "")
    roll.rows.extend(block)
    roll.starts.push(start)
    add_sheets(edit roll.sheets, start, block.size, room, head)
  }

  roll
}

// Adds sheets until they reach the end of the block that's at `start`.
fn add_sheets(edit sheets: List<Sheet>, start: Size, height: Size, room: Room, head: [Text]) {
  proved require are_adjoining(sheets, start) and have_room(sheets, room)
  proved require start == last_foot(sheets)
    or start + (if height <= room { height } else { 0 }) <= last_foot(sheets)
  spec had = (old sheets).size
  claim sheets.size >= had and sheets[..had] == old sheets
  claim are_adjoining(sheets, start + height) and have_room(sheets, room)
  claim last_foot(sheets) >= start + height
  claim if 0 < height <= room { takes_in(sheets[sheets.size - 1], start, height) }
  claim every at in had..sheets.size {
    sheets[at].top >= start
      and sheets[at].opens_mid_block == (sheets[at].top > start)
      and (at == 0 or opens(sheets[at], start, height, room, head))
  }

  while last_foot(sheets) < start + height {
    invariant are_adjoining(sheets, start + height) and have_room(sheets, room)

    top = last_foot(sheets)
    opening: List<Text> = if sheets.is_empty() { [] } else { head_above(height, head, room) }
    foot = top + room - opening.size
    sheets.push(Sheet { head: opening, top, foot, opens_mid_block: top > start })
  }
}

fn last_foot(sheets: [Sheet]) -> Size { sheets.last()?.foot else 0 }

// Says whether each sheet begins at the foot of the one before, and has a row above `end`.
spec fn are_adjoining(sheets: [Sheet], end: Int) -> Bool {
  (if sheets.size > 0 { sheets[0].top == 0 and sheets[0].head.size == 0 })
    and (every at in 1..sheets.size { sheets[at].top == sheets[at - 1].foot })
    and every sheet in sheets { sheet.top < min(sheet.foot, end) }
}

spec fn have_room(sheets: [Sheet], room: Int) -> Bool {
  every sheet in sheets { sheet.head.size + sheet.foot - sheet.top == room }
}

spec fn takes_in(sheet: Sheet, start: Int, height: Int) -> Bool {
  sheet.top <= start and start + height <= sheet.foot
}

// Says whether the sheet has the head that goes above the block at `start`.
spec fn opens(sheet: Sheet, start: Int, height: Size, room: Room, head: [Text]) -> Bool {
  spare = if height <= room { room - height } else { room - 1 }
  (height > room or (height > 0 and start == sheet.top))
    and if head.size == 0 or head.size > spare {
      sheet.head.size == 0
    } else if head.size == spare {
      sheet.head == head
    } else {
      sheet.head == head + [""]
    }
}

pub spec fn holds_at(rows: [Text], start: Int, block: [Text]) -> Bool {
  0 <= start and start + block.size <= rows.size and rows[start..start + block.size] == block
}

spec fn follows(start: Int, previous_end: Int, sheets: [Sheet]) -> Bool {
  start > previous_end
    or (start == previous_end and (start == 0 or any sheet in sheets { sheet.foot == start }))
}

// A block that has to be split anyway doesn't leave just one row behind.
const fewest_opening_rows = 2

// `foot` is where the page that has the rows up to `end` is full.
fn next_start(end: Size, foot: Size, height: Size, room: Room) -> Size {
  needed = if height <= room { height } else { fewest_opening_rows }
  if end + 1 + needed <= foot { end + 1 } else { foot }
}

// What opens a page that begins with a block of this height, or with the rest of one. The blank
// row and then the head give way, so as not to split a block that fits, or leave no row for one.
fn head_above(height: Size, head: [Text], room: Room) -> List<Text> {
  spare = room - if height <= room { height } else { 1 }
  if head.is_empty() or head.size > spare { return [] }
  if head.size == spare { head } else { head + [""] }
}
