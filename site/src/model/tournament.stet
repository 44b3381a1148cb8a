// What a tournament carries from one bout to the next.
import json { Json }
import ./bout { Bout, Performance }

pub type EarlierBout { pub readonly performed: List<Performance> }
  // allow(slow-guard): A bout has only a few rounds.
  claim every later in 0..@performed.size {
    every earlier in 0..later { @performed[earlier].poem != @performed[later].poem }
  },
    "must not have a poem twice"

pub EarlierBout is Json

// Bout 1 is the first in `earlier`.
pub type Tournament { pub readonly earlier: List<EarlierBout> = [] }

pub Tournament is Json

pub fn Tournament.new() -> Tournament { Tournament {} }

pub fn Tournament.record(edit self, bout: Bout) {
  @earlier.push(EarlierBout { performed: bout.performed })
}

pub fn Tournament.remove_latest(edit self) -> EarlierBout? { @earlier.pop() }
