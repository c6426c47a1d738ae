import random
import ./fixtures { trios_room }
import ./seating_model { every_seating }

test "the splits are just the seatings that have enough tables and seats" (seed: Int) {
  var rng = random.new(seed)
  room = trios_room(edit rng, rng.below(9))
  ids = room.present.keys()
  (tables, alone) = (rng.below(4), rng.below(4))
  found = splits(room, ids, tables, alone)
  expected = every_seating(room, ids).filter(seating => {
    seating.size >= tables and ids.size - seating.flatten().size <= alone
  })

  expect found.map(split => split.filter(group => group.size > 1).sorted()).sorted()
    == expected.map(seating => seating.sorted()).sorted()
}
