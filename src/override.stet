// Finds the conflicts that a keymap's "overrides:" lines settle.
import graph { Graph }
import ./conflict { Conflict }
import ./keymap { Keymap, Scope }
import ./screens { Screens }

// Names two bindings by position. The winner's keys are the loser's, or the start of them.
pub data Override { winner: Int, loser: Int }

// `conflicts` are those of one platform.
pub fn find(keymap: Keymap, conflicts: Set<Conflict>) -> Set<Override> {
  claim every it in result { takes(keymap, conflicts, it.winner, it.loser) }

  // Overrides never go round in a circle, whatever `rank` returns.
  claim every group: List<Int> {
    if not group.is_empty() {
      any top in group { is_unbeaten(top, group, result) }
    }
  }

  var takings = List<Override>()
  for conflict in conflicts {
    invariant every it in takings { takes(keymap, conflicts, it.winner, it.loser) }

    first = keymap.bindings[conflict.first].scope
    second = keymap.bindings[conflict.second].scope
    if covers(first, second, keymap.screens) {
      takings.push(Override { winner: conflict.first, loser: conflict.second })
    }

    if conflict.kind == :clash and covers(second, first, keymap.screens) {
      takings.push(Override { winner: conflict.second, loser: conflict.first })
    }
  }

  ranks = rank(keymap.bindings.size, takings)
  overrides = Set.of(takings.filter(it => ranks[it.winner] > ranks[it.loser]))
  prove every group: List<Int> {
    if not group.is_empty() {
      any top in group { is_unbeaten(top, group, overrides) }
    }
  } by {
    highest_is_unbeaten(group, ranks, overrides)
  }

  overrides
}

proof fn highest_is_unbeaten(group: [Int], ranks: [u32], overrides: Set<Override>) {
  require every it in overrides { rank_of(it.winner, ranks) > rank_of(it.loser, ranks) }

  claim if group.max_by(at => rank_of(at, ranks)) is some(top) {
    is_unbeaten(top, group, overrides)
  }

  claim if group.size > 0 {
    any top in group { is_unbeaten(top, group, overrides) }
  }
}

spec fn rank_of(binding: Int, ranks: [u32]) -> Int { ranks.get(binding) else 0 }

// The winner's keys are the loser's or the start of them, and its list has the loser's screen in
// every pair on which they meet.
pub spec fn takes(keymap: Keymap, conflicts: Set<Conflict>, winner: Int, loser: Int) -> Bool {
  0 <= winner < keymap.bindings.size
    and 0 <= loser < keymap.bindings.size
    and (conflicts.has(Conflict { kind: :hides, first: winner, second: loser })
      or conflicts.has(Conflict { kind: :clash, first: winner, second: loser })
      or conflicts.has(Conflict { kind: :clash, first: loser, second: winner }))
    and every a in keymap.bindings[winner].scope.screens {
      every b in keymap.bindings[loser].scope.screens {
        if keymap.screens.can_be_together(a, b) { keymap.bindings[winner].scope.overrides.has(b) }
      }
    }
}

pub spec fn is_unbeaten(binding: Int, group: [Int], overrides: Set<Override>) -> Bool {
  every other in group {
    not overrides.has(Override { winner: other, loser: binding })
  }
}

// Whether the winner has a list, and it has the loser's screen in every pair on which they meet.
fn covers(winner: Scope, loser: Scope, screens: Screens) -> Bool {
  if winner.overrides.is_empty() { return false }
  loser.screens.all(
    name => winner.overrides.has(name) or not screens.overlap(winner.screens, [name])
  )
}

// Gives each binding a higher number than those that it takes, unless they're in a circle with it.
// The bindings in a circle share a number.
fn rank(binding_count: Size, takings: [Override]) -> List<u32> {
  who_takes_whom = Graph.from_edges(binding_count, takings.map(it => (it.winner, it.loser)))
    else panic("a keymap's conflicts fit in a graph")
  who_takes_whom.strongly_connected_components().labels
}
