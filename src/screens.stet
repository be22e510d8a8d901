// An application's screens, and which of them can be active at the same time.

// The screen that's always active.
pub const global = "global"

// A group is some screens that can all be active at once. Each screen has the numbers of its
// groups.
pub type Screens { groups_of: Map<Text, Set<Int>> = Map(), group_count: Int = 0 }
  claim every _, groups in @groups_of {
    every group in groups { group < @group_count }
  }

pub fn Screens.new() -> Screens {
  claim every a: Text, b: Text {
    result.can_be_together(a, b) == (a == b or a == global or b == global)
  }

  Screens {}
}

pub fn Screens.can_be_together(self, a: Str, b: Str) -> Bool {
  if a == b or a == global or b == global { return true }
  @groups_of.get(a) is some(of_a) and @groups_of.get(b) is some(of_b) and of_a.has_any(of_b)
}

pub fn Screens.allow_together(edit self, names: [Text]) {
  // These can now be together, and no other two screens are affected.
  claim every a: Text, b: Text {
    @can_be_together(a, b) == ((old self).can_be_together(a, b) or (names.has(a) and names.has(b)))
  }

  group = @group_count
  @group_count += 1
  spec before = @groups_of
  for at, name in names {
    invariant @group_count == group + 1
    invariant every screen: Text, number: Int {
      is_member(@groups_of, screen, number)
        == (is_member(before, screen, number) or (number == group and names[..at].has(screen)))
    }

    @groups_of.get_or_insert(name, Set()).add(group)
  }
}

spec fn is_member(groups_of: Map<Text, Set<Int>>, screen: Text, group: Int) -> Bool {
  groups_of.get(screen) is some(groups) and groups.has(group)
}

pub fn Screens.overlap(self, these: [Text], those: [Text]) -> Bool {
  claim result == any a in these {
    any b in those { @can_be_together(a, b) }
  }

  these.any(a => those.any(b => @can_be_together(a, b)))
}

test "being together doesn't pass from one screen to the next" {
  var screens = Screens.new()
  screens.allow_together(["editor", "find"])
  screens.allow_together(["editor", "files"])
  expect screens.can_be_together("find", "editor") and screens.can_be_together("editor", "files")
  expect not screens.can_be_together("find", "files")
  expect screens.can_be_together("settings", each("settings", "global"))
  expect screens.overlap(["settings", "find"], ["files", "editor"])
  expect not screens.overlap(["settings", "find"], ["files"])
}
