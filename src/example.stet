// Chooses the screens to give as an example of where two bindings conflict.
import ./keymap { Scope }
import ./screens { Screens }

pub type Example = every_screen | one_screen(Text) | two_screens(Text, Text)

// It only names a screen from each list, and bindings on those really are both live then.
spec fn Example.is_among(self, these: [Text], those: [Text], app_screens: Screens) -> Bool {
  match self {
    :every_screen => these.has(screens.global) and those.has(screens.global)
    :one_screen(screen) => (these.has(screen) and those.has(screen))
      or (these.has(screen) and those.has(screens.global))
      or (these.has(screens.global) and those.has(screen))
    :two_screens(a, b) => these.has(a) and those.has(b) and app_screens.can_be_together(a, b)
  }
}

// Chooses screens that neither binding lists, if it can, since that shows what a list is missing.
pub fn choose(first: Scope, second: Scope, app_screens: Screens) -> Example {
  claim result.is_among(first.screens, second.screens, app_screens)
  claim every a in first.screens {
    every b in second.screens {
      if app_screens.can_be_together(a, b)
          and not first.overrides.has(b)
          and not second.overrides.has(a) {
        result.is_among(
          first.screens.filter(screen => not second.overrides.has(screen)),
          second.screens.filter(screen => not first.overrides.has(screen)),
          app_screens,
        )
      }
    }
  }

  if not first.overrides.is_empty() or not second.overrides.is_empty() {
    these = first.screens.filter(screen => not second.overrides.has(screen))
    those = second.screens.filter(screen => not first.overrides.has(screen))
    if app_screens.overlap(these, those) { return simplest(these, those, app_screens) }
  }

  simplest(first.screens, second.screens, app_screens)
}

// Finds an example in which both bindings are live, with as few screens as it can.
fn simplest(these: [Text], those: [Text], app_screens: Screens) -> Example {
  claim result.is_among(these, those, app_screens)

  if these.has(screens.global) and those.has(screens.global) { return :every_screen }
  if these.has(screens.global) { return :one_screen(those[0]) }
  if those.has(screens.global) { return :one_screen(these[0]) }
  if these.first_where(screen => those.has(screen)) is some(shared) { return :one_screen(shared) }
  for a in these {
    if those.first_where(b => app_screens.can_be_together(a, b)) is some(b) {
      return :two_screens(a, b)
    }
  }

  panic("the screens of a conflict can be active together")
}
