// Finds the bindings that collide or hide one another.
import ./press { Press }
import ./screens { Screens }

// A binding as it is on one platform. It has no presses if it can't be pressed there.
pub data Entry { presses: List<Press>, screens: List<Text> }

pub type Kind = clash | hides

// Names two entries by position. The first is the earlier one in a clash, and otherwise the
// shorter.
pub data Conflict { kind: Kind, first: Int, second: Int }

pub spec fn is_real(conflict: Conflict, entries: [Entry], screens: Screens) -> Bool {
  if not (0 <= conflict.first < entries.size and 0 <= conflict.second < entries.size) {
    return false
  }

  a = entries[conflict.first]
  b = entries[conflict.second]
  keys_match = match conflict.kind {
    :clash => a.presses == b.presses and conflict.first < conflict.second
    :hides => a.presses.size < b.presses.size and b.presses[..a.presses.size] == a.presses
  }

  a.presses.size > 0 and keys_match and screens.overlap(a.screens, b.screens)
}

// Each entry looks up its own beginnings, so entries with unrelated keys are never compared.
pub fn find(entries: [Entry], screens: Screens) -> Set<Conflict> {
  claim every conflict: Conflict { result.has(conflict) == is_real(conflict, entries, screens) }

  index = index_by_presses(entries)
  var found = Set<Conflict>()
  for second, entry in entries {
    invariant every conflict: Conflict {
      found.has(conflict) == (is_real(conflict, entries, screens) and conflict.second < second)
    }

    for last in 0..entry.presses.size {
      invariant every conflict: Conflict {
        found.has(conflict)
          == (is_real(conflict, entries, screens)
            and (conflict.second < second
              or (conflict.second == second and entries[conflict.first].presses.size <= last)))
      }

      kind: Kind = if last + 1 == entry.presses.size { :clash } else { :hides }
      firsts = index.get(entry.presses[..=last]) else continue
      for at, first in firsts {
        invariant every conflict: Conflict {
          found.has(conflict)
            == (is_real(conflict, entries, screens)
              and (conflict.second < second
                or (conflict.second == second
                  and (entries[conflict.first].presses.size <= last
                    or firsts[..at].has(conflict.first)))))
        }

        if kind == :clash and first >= second { continue }
        if screens.overlap(entries[first].screens, entry.screens) {
          found.add(Conflict { kind, first, second })
        }
      }
    }
  }

  found
}

// Lists the positions of the entries that have each sequence of presses.
fn index_by_presses(entries: [Entry]) -> Map<List<Press>, List<Int>> {
  claim every presses, positions in result {
    every at in positions { 0 <= at < entries.size and entries[at].presses == presses }
  }

  claim every at, entry in entries {
    result.get(entry.presses) is some(positions) and positions.has(at)
  }

  var index = Map<List<Press>, List<Int>>()
  for at, entry in entries { index.get_or_insert(entry.presses, []).push(at) }
  index
}
