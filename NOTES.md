# Notes

## Open questions
- Should rule 16 also cover adding `Numpad` rows to a layout that already has some? It can't while the easiest of the pad's keys is chosen: with `NumpadA x +`, adding `NumpadAdd +` moves `Plus` to the new key. For now the easiest wins, and the rule compares with a layout that has no pad.

## Rules that must always hold
1. The order in which I write the modifiers never changes what a shortcut is.
2. A shortcut becomes the keys that really type it on my layout, and I'm told if there are none. The one exception is rule 17.
3. I'm told of every two bindings that have the same keys, and of every binding that is the start of a longer one, if their screens can be active together.
4. I'm never told of a conflict between screens that can't be active together, or between keys that differ.
5. Pressing what a menu label says gives the keys of its binding.
6. A line that can't be understood is reported with its number, and never skipped.
7. Renaming a screen all through my keymap, to a name that no other screen has, changes nothing in the answer but that name and the table's padding, however many words the name has. A name can't have a comma, an `=` or a `#` that stands alone.
8. I'm never told about a screen that I didn't declare, other than `global`, except to be told that it's a mistake.
9. If I add ` # ` and any words to the end of a binding, a heading, or a `screens:`, `together:` or `overrides:` line, that line is reported with its number, whatever the words are.
10. A line that starts with `[` either sets the screens of the bindings below it, or is reported with its number.
11. On each platform, every conflict that I'd be told of without my `overrides:` lines is told exactly once with them, as a problem or as an override, and nothing else is.
12. If there are no problems, then whichever screens are active together, among the live bindings with the same keys exactly one overrides all the others.
13. `--symbols` changes nothing but the labels and the table's padding. I'm told of the same problems and overrides, in the same order, with the same exit code.
14. Two bindings with the same keys on a platform have the same label there, however they were spelled.
15. If I join two shortcuts with ` / ` or ` | `, that line is reported with its number.
16. Adding `Numpad` rows, anywhere in my layout, never changes the keys of a shortcut that had keys without any such rows.
17. If a letter from A to Z is a capital in the Shift column of the key that's chosen for it, its press holds Shift only if I wrote Shift.
18. `--symbols` never shows a symbol that would mean other keys.

## Other rules
- A capital letter doesn't mean Shift. `Ctrl+K` and `Ctrl+k` are the same, and so are `G` and `g`.
- `I` and `İ` mean the `i` key on every layout, even a Turkish one, whose key marked I types `ı`. Write `ı` for that one.
- A Latin letter is unreachable on a layout without it, such as Russian. Bind the position, as in `Ctrl+[KeyC]`.
- A binding that says `Cmd` can't be reached on Windows or Linux, nor one that says `Win` on a Mac.
- One layout serves every platform in a run. Apple's non-US layouts put some symbols elsewhere, so audit those with their own table and `--platform mac`.
- Only an `overrides:` line gives a screen priority. Without one, a screen's binding clashes with a global one.
- Two bindings with the same name and the same keys clash, since two screens can each have a "Close" that does something different.
- A keymap with no bindings has no problems, and the exit code is 0.
- A Shift or AltGr that's both written and needed by the symbol counts once. So `Shift+/` is the same as `/` on a German layout, and on Windows so are `Ctrl+@` and `@`.
- Two modifiers that mean the same key count once, with no warning. So on Windows, `Mod+Ctrl+F` is Ctrl+F.
- `A-`, `C-`, `M-` and `S-` are modifiers even after a modifier's word. So `Ctrl+A-Z` is Ctrl+Alt+Z, and `Ctrl-C-V` is Ctrl+V.
- `⌤` is an ordinary symbol, and not Enter.
- `DEL` in capitals is refused, with or without brackets, since it's Backspace in Emacs and Delete elsewhere. `Del` is Delete.
- The `+` or `-` after a modifier's word or glyph may have blanks around it, as in `⌘ + K`. A blank that's only after it ends the press, so `Ctrl+ K` is missing a key, and `⌘+ K` is ⌘ with Plus, and then K. A comma after it is the key, so `⌘-, K` starts with ⌘ and Comma.
- A comma after the press before it doesn't excuse a sign between two presses, so `K, / S` is a mistake. A shortcut with several mistakes gets the message of the leftmost.
- A Mac has no Insert key. On Linux, a layout with no AltGr symbols has no AltGr key.
- Without `--symbols`, a label names the keys to press, so `Mod+?` is `Ctrl+Shift+/`. A key that types nothing by itself, or whose symbol would mean another key, is labeled by position. A letter is shown as a capital unless that could be taken for another key, as with Turkish `i` and `ı`.
- With `--symbols`, a press that holds Shift is labeled with the symbol in its key's Shift column, and without Shift. It keeps its usual label if the key is a named one, or that column has a letter or nothing, or the symbol would mean other keys.
- For `--symbols`, a letter is whatever Unicode calls one, in any script. So `µ` and `º` are letters, and a vowel sign or an accent by itself isn't.
- In a problem or an override, platforms that have the same label are named together. So with `--symbols`, `⇧8 on Mac; Shift+8 on Windows and Linux` becomes `* on Mac, Windows and Linux`.
- A conflict is reported for each pair of bindings, once for all its platforms, with one example of the screens on which it happens. If it's an override on some platforms and a clash on others, it's in both lists, each time with its own platforms.
- Problems are in the order of their first binding's line, and then the other's. An unreachable binding is reported once for each reason, and on each platform that's a reason for its first press that has no keys.
- Overrides are in the order of the winner's line, and then the other's. Their count has commas from 1,000 up, as the count of problems does.
- A sequence that's hidden is reported as hidden, and not also as unreachable. A binding that has no keys conflicts with nothing.
- If either file has a mistake, all the mistakes are listed and nothing is audited.
- A `screens:` line with a mistake declares nothing, so the lines that need its screens are reported too. Likewise a `together:` line with a mistake puts nothing together, so an `overrides:` line that needs it is reported too.
- Any line that starts with `[` and is reported counts as a heading with a mistake. Up to the next heading, an `overrides:` line isn't checked against it.
- A file that isn't UTF-8 is refused with the number of each line that isn't, and its other mistakes aren't looked for.
- A comment is a line that starts with `#`, after any blanks, so `#general = Mod+1` is skipped. `// Old = a` is a binding, and so is `# Old = a` after a byte-order mark in the middle of a file.
- Any run of blanks separates a layout's cells, so two tabs don't leave a column empty.
- In a problem or an override, a tab or a right-to-left mark that's quoted from the keymap is printed as `�`.
- A line in either file ends with LF, CR LF or a CR by itself. Unicode's other line separators don't end one.
- The names of keys and platforms in the files aren't case-sensitive.
- A screen's name is printed with one space between its words, in the table, in problems and in mistakes. A no-break space is part of a word.
- A heading's list of screens ends at its last `]`, so a name may have brackets.
- Empty and repeated names in a list are dropped. A name that wasn't declared, whole, is a mistake on its line.
