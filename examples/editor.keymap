screens: editor, find, settings
together: editor, find

[global]
Help = Mod+?
Console = Ctrl+`

[editor]
Delete line = Ctrl+Shift+K
Block comment = Shift+Mod+/
Format = Mod+K Mod+F

[find]
Clear history = C-S-k

[find] on mac
Clear field = ⌘K

[settings]
Reset = Ctrl+Shift+K
