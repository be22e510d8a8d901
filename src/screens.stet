// An application's screens, and which of them can be active at the same time.

// The screen that's always active.
pub const global = "global"

// A group is some screens that can all be active at once. Each screen has the numbers of its
// groups.
pub type Screens { groups: List<List<Text>> = [], groups_of: Map<Text, Set<Int>> = Map() }
  claim every screen: Text, group: Int {
    if is_member(@groups_of, screen, group) {
      0 <= group < @groups.size and @groups[group].has(screen)
    }
  }

pub fn Screens.new() -> Screens {
  claim every a: Text, b: Text {
    result.can_be_together(a, b) == (a == b or a == global or b == global)
  }

  Screens {}
}

pub fn Screens.can_be_together(self, a: Str, b: Str) -> Bool {
  if a == b or a == global or b == global { return true }
  @groups_of.get(a) is some(of_a) and @groups_of.get(b) is some(of_b) and of_a.has_any(of_b)
}

pub fn Screens.allow_together(edit self, names: [Text]) {
  // These can now be together, and no other two screens are affected.
  claim every a: Text, b: Text {
    @can_be_together(a, b) == ((old self).can_be_together(a, b) or (names.has(a) and names.has(b)))
  }

  group = @groups.size
  @groups.push(names)
  spec before = @groups_of
  for at, name in names {
    invariant every screen: Text, number: Int {
      is_member(@groups_of, screen, number)
        == (is_member(before, screen, number) or (number == group and names[..at].has(screen)))
    }

    @groups_of.get_or_insert(name, Set()).add(group)
  }
}

spec fn is_member(groups_of: Map<Text, Set<Int>>, screen: Text, group: Int) -> Bool {
  groups_of.get(screen) is some(groups) and groups.has(group)
}

pub fn Screens.overlap(self, these: [Text], those: [Text]) -> Bool {
  claim result == any a in these {
    any b in those { @can_be_together(a, b) }
  }

  these.any(a => those.any(b => @can_be_together(a, b)))
}

// Lists the screens that can be active with one of these. Returns none if that would take more than
// about `limit` steps, or if it's every screen.
pub fn Screens.companions(self, these: [Text], limit: Int) -> Set<Text>? {
  claim if result is some(found) {
    every a in these {
      every b: Text {
        if @can_be_together(a, b) { found.has(b) }
      }
    }
  }

  if these.size >= limit or these.has(global) { return none }
  var names: List<Text> = [global]
  names.extend(these)
  for at, screen in these {
    invariant names.has(global) and every a in these { names.has(a) }
    invariant every a in these[..at] {
      every b: Text, group: Int {
        if is_member(@groups_of, a, group) and is_member(@groups_of, b, group) { names.has(b) }
      }
    }

    groups = @groups_of.get(screen) else continue
    spec earlier = names
    for group in groups {
      invariant every b: Text {
        if earlier.has(b) { names.has(b) }
      }

      invariant every b: Text, done: Int {
        if groups.has(done) and not _rest.has(done) and is_member(@groups_of, b, done) {
          names.has(b)
        }
      }

      if names.size + @groups[group].size > limit { return none }
      names.extend(@groups[group])
    }
  }

  Set.of(names)
}

test "being together doesn't pass from one screen to the next" {
  var screens = Screens.new()
  screens.allow_together(["editor", "find"])
  screens.allow_together(["editor", "files"])
  expect screens.can_be_together("find", "editor") and screens.can_be_together("editor", "files")
  expect not screens.can_be_together("find", "files")
  expect screens.can_be_together("settings", each("settings", "global"))
  expect screens.overlap(["settings", "find"], ["files", "editor"])
  expect not screens.overlap(["settings", "find"], ["files"])
}
