// Works out what each binding comes to on one platform, and which of them conflict there.
import ./conflict { Conflict, Entry }
import ./keymap { Binding, Keymap }
import ./layout { Layout }
import ./override { Override }
import ./press { Obstacle, Platform, Press }

pub type Resolution = keys(List<Press>) | impossible(Obstacle) | other_platform

// There's a resolution for each binding, in the keymap's order, and conflicts name those positions.
// A conflict is in `conflicts` even if it's an override.
pub data Audit {
  platform: Platform,
  resolutions: List<Resolution>,
  conflicts: Set<Conflict>,
  overrides: Set<Override>,
}

pub fn Audit.is_problem(self, conflict: Conflict) -> Bool {
  @conflicts.has(conflict)
    and not @overrides.has(Override { winner: conflict.first, loser: conflict.second })
    and not @overrides.has(Override { winner: conflict.second, loser: conflict.first })
}

pub fn run(keymap: Keymap, platform: Platform, layout: Layout) -> Audit {
  claim result.platform == platform
  claim result.resolutions.size == keymap.bindings.size

  // Each binding comes to what its own strokes mean on this platform.
  claim every at, binding in keymap.bindings {
    is_resolution_of(result.resolutions[at], binding, platform, layout)
  }

  // The conflicts are exactly the pairs whose keys match, on screens that can be active together.
  claim every conflict: Conflict {
    result.conflicts.has(conflict)
      == (keys_match(conflict, result.resolutions)
        and can_meet(keymap, conflict.first, conflict.second))
  }

  // Nobody is surprised: if two bindings can be live at once and no conflict names them, then some
  // press tells them apart before either is complete.
  claim every i in 0..keymap.bindings.size {
    every j in 0..i {
      if result.resolutions[i] is :keys(a)
          and result.resolutions[j] is :keys(b)
          and a.size > 0
          and b.size > 0
          and can_meet(keymap, i, j)
          and not result.conflicts.has(Conflict { kind: :clash, first: j, second: i })
          and not result.conflicts.has(Conflict { kind: :hides, first: j, second: i })
          and not result.conflicts.has(Conflict { kind: :hides, first: i, second: j }) {
        a[..min(a.size, b.size)] != b[..min(a.size, b.size)]
      }
    }
  }

  // Only a conflict can be an override, and only if the winner takes the loser.
  claim every it in result.overrides {
    override.takes(keymap, result.conflicts, it.winner, it.loser)
  }

  // If there are no problems, then among bindings that have the same keys and are live together,
  // exactly one overrides all the others.
  claim every live: List<Int> {
    if are_rivals(live, keymap, result.resolutions)
        and every conflict: Conflict { not result.is_problem(conflict) } {
      has_one_winner(live, result.overrides)
    }
  } by {
    unbeaten_wins(live, keymap, result)
  }

  resolutions = keymap.bindings.map(binding => resolve(binding, platform, layout))
  entries = List.filled_by(resolutions.size, at => Entry {
    presses: resolutions[at].presses(),
    screens: keymap.bindings[at].scope.screens,
  })

  conflicts = conflict.find(entries, keymap.screens)
  overrides = override.find(keymap, conflicts)
  Audit { platform, resolutions, conflicts, overrides }
}

// There's at least one of these bindings, they have the same keys, and every two of them meet.
spec fn are_rivals(live: [Int], keymap: Keymap, resolutions: [Resolution]) -> Bool {
  live.size > 0 and every i in live {
    every j in live {
      0 <= i < min(keymap.bindings.size, resolutions.size)
        and 0 <= j < min(keymap.bindings.size, resolutions.size)
        and resolutions[i] is :keys(a)
        and resolutions[j] is :keys(b)
        and a.size > 0
        and a == b
        and can_meet(keymap, i, j)
    }
  }
}

spec fn has_one_winner(live: [Int], overrides: Set<Override>) -> Bool {
  any winner in live {
    every other in live { beats_all(other, live, overrides) == (other == winner) }
  }
}

spec fn beats_all(winner: Int, live: [Int], overrides: Set<Override>) -> Bool {
  every loser in live { loser == winner or overrides.has(Override { winner, loser }) }
}

// Every two rivals clash, so one of the two overrides the other. The one that's unbeaten must win.
proof fn unbeaten_wins(live: [Int], keymap: Keymap, audit: Audit) {
  require are_rivals(live, keymap, audit.resolutions)
  require any top in live { override.is_unbeaten(top, live, audit.overrides) }
  require audit.resolutions.size == keymap.bindings.size
  require every conflict: Conflict { not audit.is_problem(conflict) }
  require every conflict: Conflict {
    if keys_match(conflict, audit.resolutions)
        and can_meet(keymap, conflict.first, conflict.second) {
      audit.conflicts.has(conflict)
    }
  }

  claim has_one_winner(live, audit.overrides)

  prove every i in live {
    every j in live {
      if i < j {
        audit.conflicts.has(Conflict { kind: :clash, first: i, second: j })
      }
    }
  }
}

spec fn is_resolution_of(
  resolution: Resolution,
  binding: Binding,
  platform: Platform,
  layout: Layout,
) -> Bool {
  applies = binding.scope.platforms.has(platform)
  match resolution {
    :keys(presses) => applies and press.are_presses_for(presses, binding.strokes, platform, layout)
    :impossible(obstacle) => applies
      and any stroke in binding.strokes { press.prevents(obstacle, stroke, platform, layout) }
    :other_platform => not applies
  }
}

spec fn keys_match(conflict: Conflict, resolutions: [Resolution]) -> Bool {
  0 <= conflict.first < resolutions.size
    and 0 <= conflict.second < resolutions.size
    and resolutions[conflict.first] is :keys(a)
    and resolutions[conflict.second] is :keys(b)
    and a.size > 0
    and match conflict.kind {
      :clash => a == b and conflict.first < conflict.second
      :hides => a != b and a.is_prefix_of(b)
    }
}

spec fn can_meet(keymap: Keymap, i: Int, j: Int) -> Bool {
  any a in keymap.bindings[i].scope.screens {
    any b in keymap.bindings[j].scope.screens { keymap.screens.can_be_together(a, b) }
  }
}

fn resolve(binding: Binding, platform: Platform, layout: Layout) -> Resolution {
  claim is_resolution_of(result, binding, platform, layout)

  if not binding.scope.platforms.has(platform) { return :other_platform }
  :keys(press.resolve_all(binding.strokes, platform, layout) catch e { return :impossible(e) })
}

fn Resolution.presses(self) -> List<Press> {
  if self is :keys(presses) { presses } else { [] }
}
