// Records which rules beat which, by way of blocs. Each rule in a bloc beats each of its losers.
//
// A priority between two rules needs only a bloc of one. But if many copies of one rule beat many
// copies of another, a list of all the pairs wouldn't fit in memory.

import ./index { index_losers, indexes_losers }
import ./rules { Rule }

pub type Blocs {
  // For each rule, the blocs that it's in.
  pub readonly joined: List<List<Size>>,
  // For each rule, the blocs that beat it.
  pub readonly over: List<List<Size>>,
  // For each bloc, the rules that it beats.
  pub readonly losers: List<List<Size>>,
}
  claim @joined.size == @over.size
  claim are_below(@joined, @losers.size) and are_below(@over, @losers.size)
  claim indexes_losers(@losers, @over)

pub fn Blocs.new(count: Size, take joined: List<List<Size>>, take over: List<List<Size>>) -> Blocs {
  proved require joined.size == over.size and are_below(joined, count) and are_below(over, count)
  claim result.joined == joined and result.over == over

  losers = index_losers(count, over)
  Blocs { joined, over, losers }
}

pub spec fn are_below(lists: [List<Size>], count: Int) -> Bool {
  every blocs in lists {
    every bloc in blocs { bloc < count }
  }
}

pub spec fn Blocs.beats(self, winner: Int, loser: Int) -> Bool {
  0 <= winner < @joined.size
    and 0 <= loser < @over.size
    and any bloc in @over[loser] { @joined[winner].has(bloc) }
}

// A rule is only beaten by one that clashes with it and has an earlier rank, so never in a circle.
// A bloc's rules are all of one kind.
pub spec fn Blocs.suit(self, rules: [Rule], ranks: [Int]) -> Bool {
  @joined.size == rules.size
    and ranks.size == rules.size
    and (every rank in ranks { rank >= 0 })
    and every one, high in rules {
      every other, low in rules {
        every bloc in @joined[one] {
          (if @over[other].has(bloc) {
            high.conclusion == low.conclusion.opposite() and ranks[one] < ranks[other]
          }) and if @joined[other].has(bloc) { high.kind == low.kind }
        }
      }
    }
}
