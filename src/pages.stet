// Divides blocks of rows, such as stanzas, among pages.

// How many rows a page holds.
pub type Room = Int where 1 <= it <= 1000

// What a page's last row is in the middle of.
pub type Ending = mid_block | between_blocks | finished

pub data Page { rows: List<Text>, ending: Ending }

pub fn paginate(blocks: [List<Text>], room: Room) -> List<Page> {
  roll = place(blocks, room)
  var pages = List<Page>()
  for rows in roll.rows.chunks(room) {
    pages.push(Page { rows: copy rows, ending: :between_blocks })
  }

  for at, start in roll.starts {
    for page in start / room..(start + blocks[at].size - 1) / room {
      pages[page].ending = :mid_block
    }
  }

  if edit pages.last() is some(last) { last.ending = :finished }
  pages
}

// All the rows, as on one long roll of paper that's cut after every `room` of them.
data Roll { rows: List<Text>, starts: List<Size> }

fn place(blocks: [List<Text>], room: Room) -> Roll {
  claim result.starts.size == blocks.size

  // Every block is there whole.
  claim every at in 0..blocks.size { holds_at(result.rows, result.starts[at], blocks[at]) }

  // One that fits on a page begins and ends on the same page.
  claim every at in 0..blocks.size {
    if 0 < blocks[at].size <= room {
      result.starts[at] / room == (result.starts[at] + blocks[at].size - 1) / room
    }
  }

  // They're in order, and apart unless a page ends between them.
  claim every at in 1..blocks.size {
    follows(result.starts[at], result.starts[at - 1] + blocks[at - 1].size, room)
  }

  var roll = Roll { rows: [], starts: [] }
  for block in blocks {
    start = next_start(roll.rows.size, block.size, room)
    roll.rows.grow_to(start, "")
    roll.rows.extend(block)
    roll.starts.push(start)
  }

  roll
}

spec fn holds_at(rows: [Text], start: Int, block: [Text]) -> Bool {
  0 <= start and start + block.size <= rows.size and rows[start..start + block.size] == block
}

spec fn follows(start: Int, previous_end: Int, room: Int) -> Bool {
  start > previous_end or (start == previous_end and room > 0 and start % room == 0)
}

// A block that has to be split anyway doesn't leave just one row behind.
const fewest_opening_rows = 2

fn next_start(end: Size, height: Size, room: Room) -> Size {
  claim follows(result, end, room)
  claim if 0 < height <= room { result / room == (result + height - 1) / room }

  used = end % room
  if used == 0 { return end }
  needed = if height <= room { height } else { fewest_opening_rows }
  if used + 1 + needed <= room { end + 1 } else { end - used + room }
}
