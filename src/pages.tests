fn laid_out(stanzas: [Text], room: Room) -> List<(Text, Ending)> {
  blocks = stanzas.map(stanza => stanza.char_list().map(char => "{char}"))
  paginate(blocks, room).map(page => {
    (page.rows.map(row => if row.is_empty() { "." } else { row }).join(""), page.ending)
  })
}

test "stanzas share a page while they fit" {
  expect laid_out(["ab", "cd", "efghi"], 5) == [("ab.cd", :between_blocks), ("efghi", :finished)]
}

test "a stanza that would be split starts a new page" {
  expect laid_out(["ab", "cde"], 5) == [("ab...", :between_blocks), ("cde", :finished)]
}

test "a stanza that's longer than a page runs on, but leaves no row alone at the foot" {
  expect laid_out(["ab", "cdefgh"], 5) == [("ab.cd", :mid_block), ("efgh", :finished)]
  expect laid_out(["abc", "defghi"], 5)
    == [("abc..", :between_blocks), ("defgh", :mid_block), ("i", :finished)]
}

type Small = Int where 1 <= it <= 9

test "each stanza that fits is on one page, and no page is blank" (
  heights: List<Small>,
  room: Small,
) {
  blocks = List.filled_by(heights.size, at => List.filled(heights[at], "{at}"))
  pages = paginate(blocks, room)
  expect pages.flat_map(page => page.rows).filter(row => not row.is_empty()) == blocks.flatten()
  expect pages.all(page => page.rows.size <= room and not page.rows[0].is_empty())
  for at, height in heights {
    if height <= room { expect pages.count(page => page.rows.has("{at}")) == 1 }
  }
}
