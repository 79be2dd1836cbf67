import ./transit { first_journey }

test "a packet that was carried ahead on another journey is carried again" {
  (packet, journey) = (Packet("hello"), first_journey("2:split"))
  ahead = each(journey, first_journey("2:drop"), first_journey("2:split", kind: :probe))
  expect packet.carried_ahead(ahead).trip(journey) == carry(journey, "hello")
}
