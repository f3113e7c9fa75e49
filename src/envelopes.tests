import time

test "the poet's name comes from the sender's, or else from the address" {
  expect poet_name(Message { name: "Ruiz, Ana" }) == "Ana Ruiz"
  expect poet_name(Message { name: "Sam\x0cBell, Jr." }) == "Sam Bell, Jr."
  expect poet_name(Message { address: "ana.ruiz@school.example" }) == "ana ruiz"
  expect poet_name(Message {}) == "Anonymous"
}

test "a date in the future gives way to the time of arrival" {
  received = time.parse("2027-01-04T09:00:00Z")
  expect time_sent(Message { sent: time.parse("2099-01-01T00:00:00Z"), received }) == received
}
