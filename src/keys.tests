import ./fixtures { exchange_room, room_with }

fn keys_for(room: Room) -> Keys {
  var keys = Keys()
  for id in room.present { keys.assign(id, room, Tally {}) }
  keys
}

test "a key comes from the name if it can, and is kept" {
  room = room_with(["Ana: Thai", "Al: Thai", "美咲: Thai", "+Zoe: Thai"])
  var keys = keys_for(room)
  keys.assign(0, room, Tally {})
  expect keys.owners == Map.of_pairs([('a', 0), ('l', 1), ('b', 2), ('z', 3)])
}

test "when keys run out, one comes from whoever has been away longest, and never from someone here" {
  var room = exchange_room(63), keys = keys_for(room), tally = Tally {}
  expect keys.key_of(62) is none and keys.owners.size == 62

  tally.record_meeting(0, 5, 9)
  tally.record_meeting(0, 6, 3)
  room.leave(5)
  room.leave(6)
  freed = keys.key_of(6)
  keys.assign(62, room, tally)
  expect keys.key_of(62) == freed and keys.key_of(6) is none
}
