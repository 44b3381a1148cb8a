import ./fixtures { bout_after, piece }

const loose = Rules { rounds: 6, max_appearances: 6, max_solos: 6, max_groups: 6 }

test "a poem goes on only once, even if it's recast" {
  bout = bout_after(loose, [piece(1, [1])])
  expect bout.obstacle(piece(1, [2])) == :already_performed
  expect bout.after(piece(1, [1])) is none
  expect bout.allows(piece(2, [1]))
}

test "one absent poet stops a group piece, until they're back" {
  var bout = Bout(loose)
  bout.set_present(PoetId(3), false)
  bout.set_present(PoetId(3), false)
  expect bout.obstacle(piece(1, [1, 2, 3])) == :absent(PoetId(3))
  expect bout.allows(piece(2, [1, 2]))
  bout.set_present(PoetId(3), true)
  expect bout.allows(piece(1, [1, 2, 3]))
}

test "solos and group pieces both count as appearances" {
  bout = bout_after(Rules { ..loose, max_appearances: 2 }, [piece(1, [2]), piece(2, [1, 2])])
  expect bout.obstacle(piece(3, [1, 2])) == :out_of_appearances(PoetId(2))
  expect bout.allows(piece(4, [1, 3]))
}

test "a poet who has had their solo can still join a group piece, and the other way round" {
  bout = bout_after(Rules { ..loose, max_solos: 1 }, [piece(1, [1]), piece(2, [2, 3])])
  expect bout.obstacle(piece(3, [1])) == :out_of_solos(PoetId(1))
  expect bout.allows(piece(4, [1, 2])) and bout.allows(piece(5, [2]))
}

test "group pieces stop at their limit" {
  bout = bout_after(Rules { ..loose, max_groups: 1 }, [piece(1, [1, 2])])
  expect bout.obstacle(piece(2, [3, 4])) == :no_round_for(:group)
}

test "the last round is kept for a group piece that's owed" {
  bout = bout_after(Rules { ..loose, rounds: 2, min_groups: 1 }, [piece(1, [1])])
  expect bout.obstacle(piece(2, [2])) == :no_round_for(:solo)
  expect bout.allows(piece(3, [1, 2]))
}

test "a bout that's shortened past its end is over" {
  var bout = bout_after(loose, [piece(1, [1]), piece(2, [2])])
  bout.rules.rounds = 1
  expect bout.rounds_left() == 0 and bout.obstacle(piece(3, [3])) == :bout_over
}

test "a limit that's tightened below what's been used stops only the poems that it's about" {
  var bout = bout_after(loose, [piece(1, [1]), piece(2, [1, 2])])
  bout.rules = Rules { ..loose, max_appearances: 1, max_groups: 0 }
  expect bout.appearances_left(PoetId(1)) == 0 and bout.appearances_left(PoetId(3)) == 1
  expect bout.obstacle(piece(3, [3, 4])) == :no_round_for(:group) and bout.allows(piece(4, [3]))

  // It's too late for three group pieces, but the last round can still have one.
  bout.rules = Rules { ..loose, rounds: 3, min_groups: 3, max_solos: 0 }
  expect bout.allows(piece(3, [1, 4]))
}

test "taking a poem back frees it and its poets" {
  var bout = bout_after(Rules {}, [piece(1, [1]), piece(2, [2])])
  bout.take_back(PoemId(1))
  expect bout == bout_after(Rules {}, [piece(2, [2])])
}

test "a new bout keeps the rules and the absences" {
  var bout = bout_after(loose, [piece(1, [1])])
  bout.set_present(PoetId(2), false)
  bout.start_over()
  expect bout.allows(piece(1, [1])) and not bout.allows(piece(2, [2])) and bout.rules == loose
}
