test "an outbox stops growing when its client falls too far behind" {
  var hall = Hall {}, tx = Tx.for_test()
  client = hall.connect()
  for _ in 0..1000 { hall.tell(edit tx, client, "x".repeat(99)) }

  outbox = hall.take_outbox(client)
  expect outbox.is_last
  expect outbox.text == "{"x".repeat(99)}\n".repeat(655) + "! You fell too far behind.\n"
}

test "nothing is kept once everyone has left a table, even if a cleanup runs twice" {
  var hall = Hall {}, tx = Tx.for_test()
  client = hall.connect()
  hall.join(edit tx, client, "ann", "attic")
  for _ in 0..2 { hall.disconnect(edit tx, client) }
  expect hall.rooms.is_empty() and hall.clients.is_empty()
}
