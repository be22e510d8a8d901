Action         Screens   Mac    Windows        Linux
Help           global    ⇧⌘/    Ctrl+Shift+/   Ctrl+Shift+/
Console        global    ⌃`     Ctrl+`         Ctrl+`
Delete line    editor    ⌃⇧K    Ctrl+Shift+K   Ctrl+Shift+K
Block comment  editor    ⇧⌘/    Ctrl+Shift+/   Ctrl+Shift+/
Format         editor    ⌘K ⌘F  Ctrl+K Ctrl+F  Ctrl+K Ctrl+F
Clear history  find      ⌃⇧K    Ctrl+Shift+K   Ctrl+Shift+K
Clear field    find      ⌘K     n/a            n/a
Reset          settings  ⌃⇧K    Ctrl+Shift+K   Ctrl+Shift+K

examples/editor.keymap:5: "Help" (Mod+?) clashes with "Block comment" (Shift+Mod+/) at line 10
    in editor: ⇧⌘/ on Mac; Ctrl+Shift+/ on Windows and Linux
examples/editor.keymap:9: "Delete line" (Ctrl+Shift+K) clashes with "Clear history" (C-S-k) at line 14
    while editor and find are both active: ⌃⇧K on Mac; Ctrl+Shift+K on Windows and Linux
examples/editor.keymap:17: "Clear field" (⌘K) hides "Format" (Mod+K Mod+F) at line 11
    while find and editor are both active: ⌘K on Mac
3 problems: 2 clashing, 1 hiding, 0 unreachable.
