// Short ways to build poems and bouts in tests.
import ./bout { Bout }
import ./poem { Poem, PoemId, PoetId }
import ./rules { Rules }

pub fn piece(id: Int, cast: [Int]) -> Poem {
  Poem { id: PoemId(id), title: "Poem {id}", cast: cast.map(poet => PoetId(poet)) }
}

pub fn bout_after(rules: Rules, poems: [Poem]) -> Bout {
  var played = Bout(rules)
  for next in poems {
    played = played.after(next) else panic("{next.title} isn't allowed")
  }

  played
}
