import ./audit
import ./samples

// Each binding is named by its action. The screens a, b, c and d can all be active together.
fn overrides_in(text: Str) -> List<Text> {
  app = keymap.parse("screens: a, b, c, d, apart\ntogether: a, b, c, d\n{text}")
  audit.run(app, :linux, samples.us()).overrides
    .map(it => "{app.bindings[it.winner].action}>{app.bindings[it.loser].action}")
    .sorted()
}

test "a binding overrides one on a screen that it lists, above it or below" {
  winner = "[a]\noverrides: b, global\nA = K\n"
  loser = "[{each("b", "global")}]\nB = K\n"
  expect overrides_in(each(winner + loser, loser + winner)) == ["A>B"]
  expect overrides_in(winner + "[c]\nC = K\n[b]\nB = L") == []
}

test "a start overrides its sequence, and never the other way round" {
  expect overrides_in("[a]\noverrides: b\nA = K\n[b]\nB = K L") == ["A>B"]
  expect overrides_in("[a]\noverrides: b\nA = K L\n[b]\nB = K") == []
  expect overrides_in("[a]\noverrides: b\nA = K L\n[b]\noverrides: a\nB = K") == ["B>A"]
}

test "the list needs every screen on which the two meet, and no other" {
  expect overrides_in("[a]\noverrides: b\nA = K\n[b, {each("a", "c", "global")}]\nB = K") == []
  expect overrides_in("[a]\noverrides: global\nA = K\n[b, global]\nB = K") == []
  expect overrides_in("[a]\noverrides: b, c\nA = K\n[b, c, apart]\nB = K") == ["A>B"]
  expect overrides_in("[a, apart]\noverrides: b\nA = K\n[b, apart]\nB = K") == []
}

test "overriding doesn't pass from one binding to the next" {
  expect overrides_in("[a]\noverrides: b\nA = K\n[b]\noverrides: c\nB = K\n[c]\nC = K")
    == ["A>B", "B>C"]
}

test "nothing wins within a circle, but it can win or lose against the rest" {
  expect overrides_in("[a]\noverrides: b\nA = K\n[b]\noverrides: a\nB = K") == []
  circle = "[a]\noverrides: b\nA = K\n[b]\noverrides: c\nB = K\n[c]\noverrides: a, global\nC = K\n"
  expect overrides_in("G = K\n{circle}[d]\noverrides: b\nD = K") == ["C>G", "D>B"]
}

test "a circle is made of bindings with the same keys, and not of screens" {
  text = "[a]\noverrides: b\nA = K\n[b]\noverrides: c\nB = K\n[c]\noverrides: a\nC = K L"
  expect overrides_in(text) == ["A>B", "B>C"]
}
