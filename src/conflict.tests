// Each digit is a press of that function key.
fn entry(digits: Str, screens: [Text] = ["editor"]) -> Entry {
  held = press.Held { ctrl: false, alt: false, shift: false, super: false, alt_gr: false }
  presses = digits.bytes.map(digit => Press { held, key: :fixed(:function(digit - '0')) })
  Entry { presses, screens }
}

fn conflicts_in(entries: [Entry]) -> List<Text> {
  var screens = Screens.new()
  screens.allow_together(["editor", "find"])
  find(entries, screens).map(it => "{it.first} {it.kind.name} {it.second}").sorted()
}

test "every two entries with the same presses clash, once" {
  expect conflicts_in([entry("12"), entry("13"), entry("12"), entry("12")])
    == ["0 clash 2", "0 clash 3", "2 clash 3"]
}

test "the start of a sequence hides it, whichever comes first" {
  expect conflicts_in([entry("123"), entry("1"), entry("12")])
    == ["1 hides 0", "1 hides 2", "2 hides 0"]
}

test "the middle or the end of a sequence doesn't hide it" {
  expect conflicts_in([entry("123"), entry("2"), entry("23"), entry("3")]) == ["1 hides 2"]
}

test "only screens that can be active together conflict" {
  other = each("1", "12")
  expect conflicts_in([entry("1"), entry(other, ["settings"])]) == []
  expect conflicts_in([entry("1"), entry(other, ["settings", each("find", "global")])]).size == 1
}

test "an entry with no presses conflicts with nothing" {
  expect conflicts_in([entry(""), entry(""), entry("1")]) == []
  expect conflicts_in([]) == []
}

test "a key that many screens bind conflicts only where they can be together" {
  var entries = List.filled_by(20, at => entry("1", ["dialog {at}"]))
  entries.extend([entry("1", ["find"]), entry("12", ["dialog 3", "editor"]), entry("1")])
  expect conflicts_in(entries) == ["20 clash 22", "20 hides 21", "22 hides 21", "3 hides 21"]

  entries.insert(each(0, entries.size), entry("1", ["global"]))
  expect conflicts_in(entries).size == 4 + 23
}
