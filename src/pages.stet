// Divides blocks of rows, such as stanzas, among pages.

// How many rows a page holds.
pub type Room = Int where 1 <= it <= 1000

// What a page's last row is in the middle of.
pub type Ending = mid_block | between_blocks | finished

pub data Page { rows: List<Text>, ending: Ending }

pub fn paginate(blocks: [List<Text>], room: Room) -> List<Page> {
  // Every row is there once and in order, and only blank ones are added.
  claim filled(rows_of(result)) == filled(joined(blocks))
  claim every page in result { 0 < page.rows.size <= room }

  // A block that fits on a page is whole on one.
  claim every block in blocks {
    if 0 < block.size <= room { is_on_one_page(result, block) }
  }

  // The first block is at the top of the first page.
  claim if blocks.size > 0 and blocks[0].size > 0 {
    result.size > 0 and result[0].rows[0] == blocks[0][0]
  }

  // The pages are the roll, cut after every `room` rows.
  claim rows_of(result) == place(blocks, room).rows
  claim every at in 0..result.size - 1 { result[at].rows.size == room }

  // A page's ending says whether it's the last, and whether a block runs over its foot.
  claim every at, page in result { (page.ending is :finished) == (at == result.size - 1) }
  claim every at in 0..result.size - 1 {
    (result[at].ending is :mid_block)
      == runs_over(blocks, place(blocks, room).starts, (at + 1) * room)
  }

  roll = place(blocks, room)
  sheets = cut(roll.rows, room)
  unfinished = unfinished_pages(blocks, roll.starts, room)
  pages = List.filled_by(sheets.size, at => Page {
    rows: sheets[at],
    ending: if at == sheets.size - 1 {
      :finished
    } else if unfinished.has(at) {
      :mid_block
    } else {
      :between_blocks
    },
  })

  proof flat_map_same(pages, page => page.rows, sheets, sheet => sheet)
  prove every at in 0..blocks.size {
    if 0 < blocks[at].size <= room { is_on_one_page(pages, blocks[at]) }
  } by {
    spec page = roll.starts[at] / room
    prove holds_at(pages[page].rows, roll.starts[at] - page * room, blocks[at])
  }

  pages
}

pub spec fn rows_of(pages: [Page]) -> [Text] { pages.flat_map(page => page.rows) }
pub spec fn joined(blocks: [List<Text>]) -> [Text] { blocks.flat_map(block => block) }
pub spec fn filled(rows: [Text]) -> [Text] { rows.filter(row => row.size > 0) }

pub spec fn is_on_one_page(pages: [Page], block: [Text]) -> Bool {
  any page in pages {
    any top in 0..page.rows.size { holds_at(page.rows, top, block) }
  }
}

// Says whether one of the blocks has rows on both sides of a cut in the roll.
spec fn runs_over(blocks: [List<Text>], starts: [Size], foot: Int) -> Bool {
  any at in 0..min(starts.size, blocks.size) { starts[at] < foot < starts[at] + blocks[at].size }
}

fn cut(rows: [Text], room: Room) -> List<List<Text>> {
  claim joined(result) == rows
  claim (result.size - 1) * room < rows.size <= result.size * room
  claim every at, sheet in result { sheet == rows[at * room..min((at + 1) * room, rows.size)] }

  var sheets = List<List<Text>>()
  while sheets.size * room < rows.size {
    top = sheets.size * room
    sheets.push(copy rows[top..min(top + room, rows.size)])
  }

  sheets
}

// Returns the positions of the pages that end in the middle of a block.
fn unfinished_pages(blocks: [List<Text>], starts: [Size], room: Room) -> Set<Int> {
  require starts.size == blocks.size
  claim every page: Size {
    result.has(page) == runs_over(blocks, starts, (page + 1) * room)
  }

  var found = Set<Int>()
  for at, start in starts {
    // The claim holds of the blocks so far.
    invariant every page: Size {
      found.has(page) == runs_over(blocks, starts[..at], (page + 1) * room)
    }

    spec earlier = found
    for next in start / room..(start + blocks[at].size - 1) / room {
      invariant every page: Size {
        found.has(page) == (earlier.has(page) or start / room <= page < next)
      }

      found.add(next)
    }
  }

  found
}

// All the rows, as on one long roll of paper that's cut after every `room` of them.
data Roll { rows: List<Text>, starts: List<Size> }

fn place(blocks: [List<Text>], room: Room) -> Roll {
  claim result.starts.size == blocks.size

  claim filled(result.rows) == filled(joined(blocks))
  claim if blocks.size > 0 { result.starts[0] == 0 }

  // Every block is there whole.
  claim every at in 0..blocks.size { holds_at(result.rows, result.starts[at], blocks[at]) }

  // One that fits on a page begins and ends on the same page.
  claim every at in 0..blocks.size {
    if 0 < blocks[at].size <= room {
      result.starts[at] / room == (result.starts[at] + blocks[at].size - 1) / room
    }
  }

  // They're in order, and apart unless a page ends between them.
  claim every at in 1..blocks.size {
    follows(result.starts[at], result.starts[at - 1] + blocks[at - 1].size, room)
  }

  var roll = Roll { rows: [], starts: [] }
  for at, block in blocks {
    invariant filled(roll.rows) == filled(joined(blocks[..at]))

    start = next_start(roll.rows.size, block.size, room)
    roll.rows.grow_to(start, "")
    roll.rows.extend(block)
    roll.starts.push(start)
  }

  roll
}

pub spec fn holds_at(rows: [Text], start: Int, block: [Text]) -> Bool {
  0 <= start and start + block.size <= rows.size and rows[start..start + block.size] == block
}

spec fn follows(start: Int, previous_end: Int, room: Int) -> Bool {
  start > previous_end or (start == previous_end and room > 0 and start % room == 0)
}

// A block that has to be split anyway doesn't leave just one row behind.
const fewest_opening_rows = 2

fn next_start(end: Size, height: Size, room: Room) -> Size {
  claim follows(result, end, room)
  claim if 0 < height <= room { result / room == (result + height - 1) / room }

  used = end % room
  if used == 0 { return end }
  needed = if height <= room { height } else { fewest_opening_rows }
  if used + 1 + needed <= room { end + 1 } else { end - used + room }
}
