// Finds the conflicts that a keymap's "overrides:" lines settle.
import graph { Graph }
import ./conflict { Conflict }
import ./keymap { Keymap, Scope }
import ./screens { Screens }

// Names two bindings by position. The winner's keys are the loser's, or the start of them.
pub data Override { winner: Int, loser: Int }

// `conflicts` are those of one platform.
pub fn find(keymap: Keymap, conflicts: Set<Conflict>) -> Set<Override> {
  var takings = List<Override>()
  for conflict in conflicts {
    first = keymap.bindings[conflict.first].scope
    second = keymap.bindings[conflict.second].scope
    if covers(first, second, keymap.screens) {
      takings.push(Override { winner: conflict.first, loser: conflict.second })
    }

    if conflict.kind == :clash and covers(second, first, keymap.screens) {
      takings.push(Override { winner: conflict.second, loser: conflict.first })
    }
  }

  ranks = rank(keymap.bindings.size, takings)
  Set.of(takings.filter(it => ranks[it.winner] > ranks[it.loser]))
}

// Whether the winner has a list, and it has the loser's screen in every pair on which they meet.
fn covers(winner: Scope, loser: Scope, screens: Screens) -> Bool {
  if winner.overrides.is_empty() { return false }
  loser.screens.all(
    name => winner.overrides.has(name) or not screens.overlap(winner.screens, [name])
  )
}

// Gives each binding a higher number than those that it takes, unless they're in a circle with it.
// The bindings in a circle share a number.
fn rank(binding_count: Size, takings: [Override]) -> List<u32> {
  who_takes_whom = Graph.from_edges(binding_count, takings.map(it => (it.winner, it.loser)))
    else panic("a keymap's conflicts fit in a graph")
  who_takes_whom.strongly_connected_components().labels
}
