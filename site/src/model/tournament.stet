// What a tournament carries from one bout to the next.
import json { Json }
import ./bout { Bout, Performance }
import ./poem { PoemId, PoetId }

pub type EarlierBout {
  pub readonly performed: List<Performance>,
  pub readonly may_be_repeated: Bool = false,
}
  // allow(slow-guard): A bout has only a few rounds.
  claim every later in 0..@performed.size {
    every earlier in 0..later { @performed[earlier].poem != @performed[later].poem }
  },
    "must not have a poem twice"

pub EarlierBout is Json

pub spec fn EarlierBout.spends(self, id: PoemId) -> Bool {
  not @may_be_repeated and any past in @performed { past.poem == id }
}

pub fn EarlierBout.has_poem(self, id: PoemId) -> Bool { @performed.any(past => past.poem == id) }

pub fn EarlierBout.has_poet(self, id: PoetId) -> Bool { @performed.any(past => past.cast.has(id)) }

// Bout 1 is the first in `earlier`.
pub type Tournament {
  pub readonly earlier: List<EarlierBout> = [],
  pub readonly held: List<PoemId> = [],
}
  // A hold lasts from bout to bout.
  claim every method except [set_held] { @held == old @held }

pub Tournament is Json

pub fn Tournament.new() -> Tournament { Tournament {} }

pub fn Tournament.record(edit self, bout: Bout) {
  @earlier.push(EarlierBout { performed: bout.performed })
}

pub fn Tournament.remove_latest(edit self) -> EarlierBout? { @earlier.pop() }

pub fn Tournament.set_repeatable(edit self, number: Int, is_on: Bool) {
  proved require 1 <= number <= @earlier.size

  @earlier[number - 1].may_be_repeated = is_on
}

pub fn Tournament.set_held(edit self, id: PoemId, is_held: Bool) {
  if not is_held { @held.retain(other => other != id) } else if not @held.has(id) { @held.push(id) }
}
