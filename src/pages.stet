// Divides blocks of rows, such as stanzas, among pages.

// How many rows a page holds.
pub type Room = Int where 1 <= it <= 1000

// What a page's last row is in the middle of.
pub type Ending = mid_block | between_blocks | finished

// `head` is printed above `rows`. It has the running head and its blank row, if the page has those.
pub data Page { head: List<Text>, rows: List<Text>, ending: Ending }

// Each page after the first opens with `head`, where there's room for it.
pub fn paginate(blocks: [List<Text>], room: Room, head: [Text] = []) -> List<Page> {
  // Every row is there once and in order, and only blank ones are added.
  claim filled(rows_of(result)) == filled(joined(blocks))
  claim every page in result { 0 < page.rows.size <= room - page.head.size }

  // A block that fits on a page is whole on one.
  claim every block in blocks {
    if 0 < block.size <= room { is_on_one_page(result, block) }
  }

  // The first block is at the top of the first page.
  claim if blocks.size > 0 and blocks[0].size > 0 {
    result.size > 0 and result[0].rows[0] == blocks[0][0]
  }

  // The pages are the roll, cut where each is full.
  claim rows_of(result) == place(blocks, room, head).rows
  claim every at in 0..result.size - 1 { result[at].head.size + result[at].rows.size == room }

  // A page's ending says whether it's the last, and whether a block runs over its foot.
  claim every at, page in result { (page.ending is :finished) == (at == result.size - 1) }
  claim every at in 0..result.size - 1 {
    (result[at].ending is :mid_block)
      == runs_over(blocks, place(blocks, room, head).starts, rows_of(result[..at + 1]).size)
  }

  roll = place(blocks, room, head)
  var pages = List<Page>()
  for at, sheet in roll.sheets {
    ending: Ending = if at == roll.sheets.size - 1 {
      :finished
    } else if roll.sheets[at + 1].opens_mid_block {
      :mid_block
    } else {
      :between_blocks
    }

    rows = roll.rows[sheet.top..min(sheet.foot, roll.rows.size)]
    pages.push(Page { head: sheet.head, rows, ending })
  }

  pages
}

pub spec fn rows_of(pages: [Page]) -> [Text] { pages.flat_map(page => page.rows) }
pub spec fn joined(blocks: [List<Text>]) -> [Text] { blocks.flat_map(block => block) }
pub spec fn filled(rows: [Text]) -> [Text] { rows.filter(row => row.size > 0) }

pub spec fn is_on_one_page(pages: [Page], block: [Text]) -> Bool {
  any page in pages {
    any top in 0..page.rows.size { holds_at(page.rows, top, block) }
  }
}

// Says whether one of the blocks has rows on both sides of a cut in the roll.
spec fn runs_over(blocks: [List<Text>], starts: [Size], foot: Int) -> Bool {
  any at in 0..min(starts.size, blocks.size) { starts[at] < foot < starts[at] + blocks[at].size }
}

// All the rows, as on one long roll of paper that's cut into sheets.
data Roll { rows: List<Text>, starts: List<Size>, sheets: List<Sheet> }

// The part of the roll that goes on one page. The last one's foot may be past the end.
data Sheet { head: List<Text>, top: Size, foot: Size, opens_mid_block: Bool }

fn place(blocks: [List<Text>], room: Room, head: [Text]) -> Roll {
  claim result.starts.size == blocks.size

  claim filled(result.rows) == filled(joined(blocks))
  claim if blocks.size > 0 { result.starts[0] == 0 }

  // Every block is there whole.
  claim every at in 0..blocks.size { holds_at(result.rows, result.starts[at], blocks[at]) }

  // One that fits on a page begins and ends on the same page.
  claim every at in 0..blocks.size {
    if 0 < blocks[at].size <= room {
      any sheet in result.sheets {
        sheet.top <= result.starts[at] and result.starts[at] + blocks[at].size <= sheet.foot
      }
    }
  }

  // They're in order, and apart unless a page ends between them.
  claim every at in 1..blocks.size {
    follows(result.starts[at], result.starts[at - 1] + blocks[at - 1].size, result.sheets)
  }

  var roll = Roll { rows: [], starts: [], sheets: [] }, foot: Size = 0
  for at, block in blocks {
    invariant filled(roll.rows) == filled(joined(blocks[..at]))

    start = next_start(roll.rows.size, foot, block.size, room)
    roll.rows.grow_to(start, "")
    roll.rows.extend(block)
    roll.starts.push(start)
    while foot < roll.rows.size {
      top = foot
      opening: List<Text> = if top == 0 { [] } else { head_above(block.size, head, room) }
      foot += room - opening.size
      roll.sheets.push(Sheet { head: opening, top, foot, opens_mid_block: top > start })
    }
  }

  roll
}

pub spec fn holds_at(rows: [Text], start: Int, block: [Text]) -> Bool {
  0 <= start and start + block.size <= rows.size and rows[start..start + block.size] == block
}

spec fn follows(start: Int, previous_end: Int, sheets: [Sheet]) -> Bool {
  start > previous_end
    or (start == previous_end and (start == 0 or any sheet in sheets { sheet.foot == start }))
}

// A block that has to be split anyway doesn't leave just one row behind.
const fewest_opening_rows = 2

// `foot` is where the page that has the rows up to `end` is full.
fn next_start(end: Size, foot: Size, height: Size, room: Room) -> Size {
  needed = if height <= room { height } else { fewest_opening_rows }
  if end + 1 + needed <= foot { end + 1 } else { foot }
}

// What opens a page that begins with a block of this height, or with the rest of one. The blank
// row and then the head give way, so as not to split a block that fits, or leave no row for one.
fn head_above(height: Size, head: [Text], room: Room) -> List<Text> {
  spare = room - if height <= room { height } else { 1 }
  if head.is_empty() or head.size > spare { return [] }
  if head.size == spare { head } else { head + [""] }
}
