fn one_to_a_row(letters: Str) -> List<Text> { letters.char_list().map(char => "{char}") }

fn laid_out(stanzas: [Text], room: Room, head: Str = "") -> List<(Text, Ending)> {
  paginate(stanzas.map(stanza => one_to_a_row(stanza)), room, one_to_a_row(head)).map(page => {
    (
      (page.head + page.rows).map(row => if row.is_empty() { "." } else { row }).join(""),
      page.ending,
    )
  })
}

test "stanzas share a page while they fit" {
  expect laid_out(["ab", "cd", "efghi"], 5) == [("ab.cd", :between_blocks), ("efghi", :finished)]
}

test "a stanza that would be split starts a new page" {
  expect laid_out(["ab", "cde"], 5) == [("ab...", :between_blocks), ("cde", :finished)]
}

test "a stanza that's longer than a page runs on, but leaves no row alone at the foot" {
  expect laid_out(["ab", "cdefgh"], 5) == [("ab.cd", :mid_block), ("efgh", :finished)]
  expect laid_out(["abc", "defghi"], 5)
    == [("abc..", :between_blocks), ("defgh", :mid_block), ("i", :finished)]
}

test "a head and a blank row open each page but the first, and take their room" {
  expect laid_out(["ab", "cd"], 5, "H") == [("ab.cd", :finished)]
  expect laid_out(["abcd", "ef", "gh"], 5, "H")
    == [("abcd.", :between_blocks), ("H.ef.", :between_blocks), ("H.gh", :finished)]
  expect laid_out(["ab", "cdefgh"], 5, "H")
    == [("ab.cd", :mid_block), ("H.efg", :mid_block), ("H.h", :finished)]
}

test "the blank row and then the head give way to a stanza that fits on a page" {
  expect laid_out(["ab", "cdef", "ghijk", "l"], 5, "H") == [
    ("ab...", :between_blocks),
    ("Hcdef", :between_blocks),
    ("ghijk", :between_blocks),
    ("H.l", :finished),
  ]
}

test "a head of several rows is whole or left off, and leaves a row for the poem" {
  expect laid_out(["ab", "cde", "fghi"], 5, "HI")
    == [("ab...", :between_blocks), ("HIcde", :between_blocks), ("fghi", :finished)]
  expect laid_out(["abcdef"], 5, "HIJ") == [("abcde", :mid_block), ("HIJ.f", :finished)]
  expect laid_out(["abcdef"], 5, "HIJK") == [("abcde", :mid_block), ("HIJKf", :finished)]
  expect laid_out(["abcdef"], 5, "HIJKL") == [("abcde", :mid_block), ("f", :finished)]
}

type HeadSize = Int where 0 <= it <= 9
type Small = Int where 1 <= it <= 9

test "each stanza that fits is on one page, and no page is blank" (
  heights: List<Small>,
  room: Small,
  head_size: HeadSize,
) {
  blocks = List.filled_by(heights.size, at => List.filled(heights[at], "{at}"))
  pages = paginate(blocks, room, List.filled(head_size, "head"))
  expect pages.flat_map(page => page.rows).filter(row => not row.is_empty()) == blocks.flatten()
  expect pages.all(page => page.head.size + page.rows.size <= room and not page.rows[0].is_empty())
  for at, height in heights {
    if height <= room { expect pages.count(page => page.rows.has("{at}")) == 1 }
  }
}
