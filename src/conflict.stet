// Finds the bindings that collide or hide one another.
import ./press { Press }
import ./screens { Screens }

// A binding as it is on one platform. It has no presses if it can't be pressed there.
pub data Entry { presses: List<Press>, screens: List<Text> }

pub type Kind = clash | hides

// Names two entries by position. The first is the earlier one in a clash, and otherwise the
// shorter.
pub data Conflict { kind: Kind, first: Int, second: Int }

pub spec fn is_real(conflict: Conflict, entries: [Entry], screens: Screens) -> Bool {
  if not (0 <= conflict.first < entries.size and 0 <= conflict.second < entries.size) {
    return false
  }

  a = entries[conflict.first]
  b = entries[conflict.second]
  keys_match = match conflict.kind {
    :clash => a.presses == b.presses and conflict.first < conflict.second
    :hides => a.presses.size < b.presses.size and b.presses[..a.presses.size] == a.presses
  }

  a.presses.size > 0 and keys_match and screens.overlap(a.screens, b.screens)
}

// Entries that have the same keys are simply compared, if there are no more than this.
const few = 4

// Each entry looks up its own beginnings, so entries with unrelated keys are never compared.
pub fn find(entries: [Entry], screens: Screens) -> Set<Conflict> {
  claim every conflict: Conflict { result.has(conflict) == is_real(conflict, entries, screens) }

  by_presses = index_by_presses(entries)
  by_screen = index_by_screen(entries, by_presses)
  var found = Set<Conflict>()
  for second, entry in entries {
    invariant every conflict: Conflict {
      found.has(conflict) == (is_real(conflict, entries, screens) and conflict.second < second)
    }

    for last in 0..entry.presses.size {
      invariant every conflict: Conflict {
        found.has(conflict)
          == (is_real(conflict, entries, screens)
            and (conflict.second < second
              or (conflict.second == second and entries[conflict.first].presses.size <= last)))
      }

      kind: Kind = if last + 1 == entry.presses.size { :clash } else { :hides }
      start = entry.presses[..=last]
      same_keys = by_presses.get(start) else continue

      // Many screens may each bind a key such as Esc. Then it's quicker to look on just those that
      // can be active with this entry's.
      firsts = if same_keys.size > few
          and screens.companions(entry.screens, same_keys.size) is some(names) {
        positions_on(names, copy start, by_screen)
      } else {
        same_keys
      }

      prove every first in firsts {
        0 <= first < entries.size and entries[first].presses == start
      }

      prove every first in 0..entries.size {
        if entries[first].presses == start
            and screens.overlap(entries[first].screens, entry.screens) {
          firsts.has(first)
        }
      }

      for at, first in firsts {
        invariant every conflict: Conflict {
          found.has(conflict)
            == (is_real(conflict, entries, screens)
              and (conflict.second < second
                or (conflict.second == second
                  and (entries[conflict.first].presses.size <= last
                    or firsts[..at].has(conflict.first)))))
        }

        if kind == :clash and first >= second { continue }
        if screens.overlap(entries[first].screens, entry.screens) {
          found.add(Conflict { kind, first, second })
        }
      }
    }
  }

  found
}

type ByPresses = Map<List<Press>, List<Int>>

// Lists the positions of the entries that have each sequence of presses.
fn index_by_presses(entries: [Entry]) -> ByPresses {
  claim every presses, positions in result {
    every at in positions { 0 <= at < entries.size and entries[at].presses == presses }
  }

  claim every at, entry in entries {
    result.get(entry.presses) is some(positions) and positions.has(at)
  }

  var index = ByPresses()
  for at, entry in entries { index.get_or_insert(entry.presses, []).push(at) }
  index
}

fn is_common(presses: [Press], index: ByPresses) -> Bool {
  index.get(presses) is some(positions) and positions.size > few
}

type ByScreen = Map<(Text, List<Press>), List<Int>>

spec fn is_listed(index: ByScreen, screen: Text, presses: List<Press>, at: Int) -> Bool {
  index.get((screen, presses)) is some(positions) and positions.has(at)
}

// Lists the positions of the entries that have each sequence of presses on each screen. It leaves
// out the sequences that only a few entries have.
fn index_by_screen(entries: [Entry], by_presses: ByPresses) -> ByScreen {
  claim every screen: Text, presses: List<Press>, at: Int {
    is_listed(result, screen, presses, at)
      == (0 <= at < entries.size
        and entries[at].presses == presses
        and entries[at].screens.has(screen)
        and is_common(presses, by_presses))
  }

  var index = ByScreen()
  for position, entry in entries {
    invariant every screen: Text, presses: List<Press>, at: Int {
      is_listed(index, screen, presses, at)
        == (0 <= at < position
          and entries[at].presses == presses
          and entries[at].screens.has(screen)
          and is_common(presses, by_presses))
    }

    if not is_common(entry.presses, by_presses) { continue }
    spec before = index
    for done, name in entry.screens {
      invariant every screen: Text, presses: List<Press>, at: Int {
        is_listed(index, screen, presses, at)
          == (is_listed(before, screen, presses, at)
            or (at == position and entry.presses == presses and entry.screens[..done].has(screen)))
      }

      index.get_or_insert((name, entry.presses), []).push(position)
    }
  }

  index
}

fn positions_on(names: Set<Text>, presses: List<Press>, index: ByScreen) -> List<Int> {
  claim every at: Int {
    result.has(at) == any name in names { is_listed(index, name, presses, at) }
  }

  var found = Set<Int>()
  for name in names {
    invariant every at: Int {
      found.has(at)
        == any done in names { not _rest.has(done) and is_listed(index, done, presses, at) }
    }

    if index.get((name, presses)) is some(positions) { found.extend(positions) }
  }

  found.into_list()
}
