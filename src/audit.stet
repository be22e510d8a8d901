// Works out what each binding comes to on one platform.
import ./keymap { Binding, Keymap }
import ./layout { Layout }
import ./press { Obstacle, Platform, Press }

pub type Resolution = keys(List<Press>) | impossible(Obstacle) | other_platform

// There's a resolution for each binding, in the keymap's order.
pub data Audit { platform: Platform, resolutions: List<Resolution> }

pub fn run(keymap: Keymap, platform: Platform, layout: Layout) -> Audit {
  Audit { platform, resolutions: keymap.bindings.map(it => resolve(it, platform, layout)) }
}

fn resolve(binding: Binding, platform: Platform, layout: Layout) -> Resolution {
  if not binding.scope.platforms.has(platform) { return :other_platform }
  :keys(press.resolve_all(binding.strokes, platform, layout) catch e { return :impossible(e) })
}
