import ./fixtures { bout_after, piece }
import ./rules { Rules }

fn lineup_ids(bout: Bout, pool: [Poem]) -> List<Int>? {
  find_lineup(bout, pool).map(plan => plan.map(poem => Int(poem.id)))
}

test "a bout that's over needs no poems, and an empty pool fills no rounds" {
  expect lineup_ids(bout_after(Rules { rounds: 1 }, [piece(1, [1])]), []) == List<Int>()
  expect lineup_ids(Bout(Rules {}), []) is none
}

test "the search backs out of a duet that uses up two poets" {
  bout = Bout(Rules { rounds: 2, max_appearances: 1 })
  expect lineup_ids(bout, [piece(1, [1, 2]), piece(2, [1]), piece(3, [2])]) == [2, 3]
}

test "enough poems and enough appearances can still fail to fit together" {
  bout = Bout(Rules { rounds: 2, max_appearances: 1 })
  expect lineup_ids(bout, [piece(1, [1, 2]), piece(2, [1, 3]), piece(3, [2, 3, 4])]) is none
}

test "two poems with the same cast can both be in a lineup" {
  expect lineup_ids(Bout(Rules { rounds: 2 }), [piece(1, [1, 2]), piece(2, [1, 2])]) == [1, 2]
}

test "a lineup has the group pieces that the rules ask for" {
  bout = Bout(Rules { rounds: 2, min_groups: 1 })
  expect lineup_ids(bout, [piece(1, [1]), piece(2, [2])]) is none
  expect lineup_ids(bout, [piece(1, [1]), piece(2, [2]), piece(3, [1, 2])]) == [1, 3]
}

test "a held solo is spared for a group piece, though solos are tried first" {
  (bout, pool) = (Bout(Rules { rounds: 2 }), [piece(1, [1]), piece(2, [2]), piece(3, [2, 3])])
  expect find_sparing_lineup(bout, pool, []) == [pool[0], pool[1]]
  expect find_sparing_lineup(bout, pool, [PoemId(1)]) == [pool[1], pool[2]]
}
