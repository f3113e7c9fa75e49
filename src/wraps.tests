import ./doubts { Doubt }
import ./mail { Plain }
import ./plain
import ./samples { full_row }

fn unwrapped(text: Str) -> (Text, List<Doubt>) {
  found = unwrap(plain.read(Plain { text }))
  (words.as_text(found), found.flat_map(word => word.doubts))
}

test "short lines are the poet's, with no doubt" {
  expect unwrapped("the river\ngoes on") == ("the river\ngoes on", [])
}

test "the tail of a full line is joined to it" {
  expect unwrapped("{full_row}\nto the sea\nand back")
    == ("{full_row} to the sea\nand back", [:wrap_joined])
  expect unwrapped("{full_row}\nI go") == ("{full_row} I go", [:wrap_joined])
}

test "a paragraph is joined into one line" {
  expect unwrapped("{full_row}\n{full_row}\nstream")
    == ("{full_row} {full_row} stream", [:wrap_joined, :wrap_joined])
}

test "a capital keeps the break" {
  expect unwrapped("{full_row}\n“To the sea”") == ("{full_row}\n“To the sea”", [:wrap_kept])
}

test "a break is kept if the line beside it shows that there was room" {
  text = "{full_row}\n{full_row} to the sea"
  expect unwrapped(text) == (text, [:wrap_kept])
}
