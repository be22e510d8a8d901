# Reviews

The owner has answered questions 1 to 14 below. Questions 1, 2, 4, 7 and 9 led to changes, and the rest stay as the program answered them. README.md and NOTES.md have the rules.

## 2027-01-07, at 12d7993

**No bug found.**

### What I tried
- 3,600 random keymaps against a separate model written from README.md, with mixed spellings, sequences, platforms, `together:` and `overrides:` lines, on the three layouts and on random ones. The problems, overrides and exit codes all matched. `--symbols` kept them and their order, and two bindings shared a label exactly if they had the same keys.
- Every sequence of two presses of a layout's keys, plain or with Shift, Mod or both, on the three layouts, for Mac and Windows. Each label read back as its own keys, with and without `--symbols`.
- About 70 odd shortcuts; Hebrew, Turkish, Greek, Georgian and Devanagari keys; control characters, Unicode spaces, byte-order marks and mixed line endings.
- Bad and repeated options, swapped files, a folder, a link, pipes as files, and a closed output.
- Size. 100,000 bindings with `--symbols` took 1 s, and 1,000 copies of one binding (499,500 clashes) under 1 s. The slowest was two headings of 1,000 screens each, apart but with the same 1,000 shortcuts: 14 s, against 0.4 s for 300 of each. I don't think that a real keymap is like that.

### For the owner to decide
Each of these follows README.md or NOTES.md, or isn't settled by them, but could mislead a user. The likeliest come first.

1. **A layout with a number pad hides clashes, and undoes `--symbols`.** With the rows `Equal = +` and `NumpadAdd +`, `Mod+Plus` means only the pad's key. So it doesn't clash with `Mod+Shift+=`, which `--symbols` labels Ctrl+Shift+= and not Ctrl++. On a French layout with `Numpad1 1`, `Mod+Shift+[Digit1]` stays Ctrl+Shift+&. This is NOTES.md's open question, but it takes only an ordinary full-size keyboard. Should every key that types a symbol be checked, or should README.md say to list the pad's keys by name only?
2. **Punctuation between blanks is read as a press.** `Redo = Ctrl+Y / Ctrl+Shift+Z` is three presses, so beside `Zen = Ctrl+Shift+Z` the answer is "No problems found". `Ctrl+K , Ctrl+C`, `Ctrl + K + C` and `C - x` are three presses too, and README.md's own `Equal == Ctrl+K` doesn't clash with `Kill = Ctrl+K`. Only the labels show it. Should these be refused, as a `#` that stands alone is?
3. **After a glyph, `-,` and `+,` mean the comma key.** `⌘- K` starts with ⌘ and Minus, but `⌘-, K` starts with ⌘ and Comma. So it's reported as hidden by `⌘,`, and not by `⌘-`. README.md allows both readings. Should it be refused, as `DEL` is?
4. **A letter that's only in the Shift column brings Shift.** A Hebrew layout has rows such as `KeyC ב C`. There `Ctrl+C` is labeled Ctrl+Shift+ב, and clashes with `Ctrl+Shift+C`. Should it be unreachable, as on a Russian layout, or mean the key without Shift?
5. **A modifier that's needed twice counts once, with no warning.** On Windows, `Mod+Ctrl+F` is Ctrl+F. On a German layout `Ctrl+Shift+/` is `Ctrl+/`, and on Windows `Ctrl+Alt+Q` is how `@` is typed, yet binding it is no problem. Should any of these be reported?
6. **A slip in a layout's row can go unnoticed.** In a table pasted from a spreadsheet, `Backquote`, two tabs and `°` puts `°` in the plain column. A remark of one-character words, as in `Digit3 3 # x`, is read as symbols.
7. **A second `--layout` silently replaces the first,** though a second `--platform` adds to the first. Someone who names two layouts may think that both were audited.
8. **A comment can become a binding.** If two keymaps with byte-order marks are joined, and the second starts with `# Old = a`, that's an action named "# Old". `// Old = a` and `; Old = a` are bindings too.

## 2027-01-07, at bd73da4

**No bug found.** I looked where the review above didn't. Its eight questions are still open.

### What I tried
- Every Unicode character as a layout's cell. For the 160,000 or so that are accepted, I bound the key with Mod and with Mod+Shift, with the character in the plain column and then in the Shift column. Each label read back as its own keys and no others, for Mac and Windows, with and without `--symbols`.
- 3,000 keymaps of 300 lines of random fragments, such as modifiers, brackets, keywords and odd blanks. Nothing crashed, and the mistakes came in order. With the reported lines taken out, every line with an `=`, other than a comment, had its row in the table.
- Rows from Apple's US layout, and from Swiss, Turkish and Arabic ones. Shortcuts as Emacs, Vim and Mac menus write them, and Hebrew, Persian and Chinese names.
- Two keymaps joined, a layout cut short, UTF-16, the program's answer as its keymap, `-` as a file, and a file's name with a line break and a byte that isn't UTF-8.
- 200,000 mistakes into a pipe that waited 20 s, and a long answer into a slow, non-blocking pipe. No line was lost.
- Size. 500 stacked screens that each override all the earlier ones took 1.4 s, a sequence of 20,000 presses 0.1 s, and 4.5 million clashes 12 s and 930 MB. The slowest shape is question 14.
- The cases in examples.jsonl and ticket.jsonl, against the built program. All 28 pass.

### For the owner to decide
As above, each of these follows README.md or NOTES.md, or isn't settled by them. The likeliest come first.

9. **`↵` isn't Enter, though `↩` and `⏎` are.** `Send = ⌘↵` "can never be reached", since "no key of this layout types ↵", and its clash with `Mod+Enter` isn't reported. The same goes for `⌤`, and for `−` (U+2212) as Minus. Should these be aliases?
10. **`A-`, `C-`, `M-` and `S-` are modifiers even after a word.** `Jump = Ctrl+A-Z`, meant as a range, is Ctrl+Alt+Z. So it clashes with that, and not with `Ctrl+C`. Likewise `Ctrl-C-V` is Ctrl+V. Yet `Ctrl+1-9` is refused. Should a press that mixes the two notations be refused too?
11. **An action whose name starts with `#` is a comment.** With `#general = Mod+1` and `Tab = Mod+1`, the answer is "No problems found". README.md's list of what a name can't start with leaves out `#`. Should it be added?
12. **Joining keymaps moves the second one's global bindings.** They fall under the first one's last heading. After `[b] on mac`, a second file's `Quit = Mod+K` is only on screen b of a Mac, so its clash with `Mod+K` on screen a is missed. Only the table shows it. The command takes one keymap, so people may join them. Should README.md say to begin each with `[global]`?
13. **A tab or a right-to-left mark is printed as `�`.** With a tab between the presses, `Mod+S K` is read correctly, but a problem quotes it as `(Mod+S�K)`, though README.md says that it "stays as you wrote it". A Hebrew name that ends in U+200F is clean in the table, and ends in `�` in a problem. Should the tab be shown as a space, and the mark be left out?
14. **Very many `together:` lines are slow.** I took 300 views that are apart and have the same 100 shortcuts, and 300 panels that can be active with any view. With a line for each view and panel, that took 30 s, against 1 s with a line for each view. With 1,000 of each I stopped it after 100 s. But 100 of each took 1 s, and 1,000 views with 30 panels 2 s, so I don't think that a real keymap meets this.
