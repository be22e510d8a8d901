// Runs the real main on a simulated machine. The helpers come first, and then the tests of the
// command's options and files. src/end_to_end has the other subjects, one to a file.
import server/scenarios { CommandResult, run_command, write_file }
import ./model

// Part of a US layout, with @ on AltGr+Q as a German one has it.
const usual_layout = """
  KeyC c C
  KeyE e E
  KeyK k K
  KeyN n N
  KeyQ q Q @
  KeyS s S
  KeyX x X
  Digit1 1 !
  Digit3 3 #
  Digit8 8 *
  Minus - _
  Equal = +
  BracketLeft [ \{
  Comma , <
  Slash / ?
  """

fn with_files(files: [(Str, [u8])], scene: fn()) {
  scenarios.run(main, autostart: false, files: files, scene)
}

// Runs the command once, on a machine that has just these files.
fn run(arguments: Str, files: [(Str, [u8])] = []) -> CommandResult {
  var result = CommandResult {}
  with_files(files, () => { result = run_command(arguments) })
  result
}

// Audits a keymap, in a file named app, on a layout in a file named keys.
pub fn answer(keymap: [u8], options: Str = "", layout: [u8] = usual_layout) -> CommandResult {
  run("app --layout keys {options}", [("app", keymap), ("keys", layout)])
}

// These are the three kinds of answer. Each takes all that's printed, without the last line break.
pub fn no_problems(printed: Str) -> CommandResult { CommandResult { stdout: "{printed}\n" } }

pub fn problems(printed: Str) -> CommandResult {
  CommandResult { exit_code: 1, stdout: "{printed}\n" }
}

pub fn mistakes(lines: [Text]) -> CommandResult {
  CommandResult { exit_code: 2, stderr: "{lines.join("\n")}\n" }
}

test "platforms can be chosen" with scenarios {
  expect answer("Mention = @", "-p linux -p mac -p mac") == no_problems("""
    Action   Screens  Mac  Linux
    Mention  global   ⌥Q   AltGr+Q

    No problems found.
    """)
  expect answer("Mention = @", "-p amiga").exit_code == 2
}

test "a problem on a platform that wasn't chosen doesn't count" with scenarios {
  keymap = "Copy = Mod+C\nCancel = Ctrl+C"
  expect answer(keymap, "-p mac").exit_code == 0
  expect answer(keymap, "-p linux").exit_code == 1
}

test "a second layout is refused, however it's given" with scenarios {
  spellings = ["--layout ", "--layout=", "-l ", "-l"]
  options = "{each(spellings)}keys {each(spellings)}{each("us", "keys")}"
  expect run("app {options}", [
    ("app", "Comment = Mod+/\nList = Mod+Shift+7\n"),
    ("keys", "Digit7 7 /\n"),
    ("us", "Digit7 7 &\nSlash / ?\n"),
  ]) == mistakes(["shortcuts: --layout was given twice (see --help)"])
}

test "the other options can be repeated" with scenarios {
  expect answer("Help = ?", "--symbols -p mac --symbols -p mac") == no_problems("""
    Action  Screens  Mac
    Help    global   ?

    No problems found.
    """)
}

test "an option can come before the keymap" with scenarios {
  expect run("--symbols app -l keys", [("app", "Help = ?"), ("keys", usual_layout)])
    == answer("Help = ?", "--symbols")
}

test "--symbols is in the help, and takes no value" with scenarios {
  expect run("--help").stdout.contains("--symbols  ")
  expect answer("Help = ?", "--symbols=yes").exit_code == 2
}

test "a file that's missing or isn't text is refused" with scenarios {
  expect run("app -l lost", [("app", "")])
    == mistakes([`shortcuts: "lost": no such file or folder`])
  expect answer([0xff, 0xfe]).exit_code == 2
  expect run("app", [("app", "")]).exit_code == 2
}

test "the mistakes in both files are reported, and nothing is audited" with scenarios {
  expect answer("Fine = K\nSave =\n[edtor]", layout: "KeyK k\nKeyK K") == mistakes([
    "app:2: the shortcut is missing a key",
    `app:3: "edtor" isn't in a "screens:" line above`,
    "keys:2: KeyK already has a row",
  ])
}

test "a line that isn't UTF-8 is reported with its number" with scenarios {
  expect answer(concat(["Save = K\n", [0xd6], "ffnen = Q\n"]))
    == mistakes(["app:2: the line isn't UTF-8 text"])
}

type Encoded = empty | utf8 | latin1 | cut_short

test "just the lines that aren't UTF-8 are reported, in either file" (lines: List<Encoded>)
    with scenarios {
  file = each("app", "keys")
  ending = each("\n", "\r\n", "\r")
  var contents = concat(["\u{feff}#", [0xff]]), wrong: List<Int> = [1]
  for at, line in lines {
    contents.extend(ending)
    match line {
      :empty => {}
      :utf8 => contents.extend("# é \u{fffd}")
      :latin1 => contents.extend([0xe9, ' ', 0xe9])
      :cut_short => contents.extend([0xe2, 0x8c])
    }

    if line is :latin1 | :cut_short { wrong.push(at + 2) }
  }

  result = if file == "app" { answer(contents) } else { answer("", layout: contents) }
  expect result == mistakes(wrong.map(number => "{file}:{number}: the line isn't UTF-8 text"))
}

test "a closed pipe ends the command quietly, and not with 0" with scenarios {
  with_files([("app", "Save = K"), ("keys", usual_layout)], () => {
    command = scenarios.start_command("app -l keys", has_piped_output: true)
    command.close_output()
    expect command.wait_for_exit(5s) == 141
    expect command.stderr() == ""
  })
}

fn with_keymap(text: Str, scene: fn()) {
  with_files([("app", text), ("keys", usual_layout)], scene)
}

test "--symbols labels a press with its shifted symbol, however it was spelled" with scenarios {
  text = """
    screens: a, b, c
    [a]
    Help = Mod+?
    [b]
    Help = Mod+Shift+/
    [c]
    Help = Mod+Shift+[Slash]
    Comment = Mod+/
    Zoom in = Mod+Plus
    Fold = Ctrl+Alt+Shift+[
    """
  with_keymap(text, () => {
    expect run_command("app --layout keys --symbols") == CommandResult {
      stdout: """
        Action   Screens  Mac  Windows     Linux
        Help     a        ⌘?   Ctrl+?      Ctrl+?
        Help     b        ⌘?   Ctrl+?      Ctrl+?
        Help     c        ⌘?   Ctrl+?      Ctrl+?
        Comment  c        ⌘/   Ctrl+/      Ctrl+/
        Zoom in  c        ⌘+   Ctrl++      Ctrl++
        Fold     c        ⌃⌥\{  Ctrl+Alt+\{  Ctrl+Alt+\{

        No problems found.

        """,
    }

    expect run_command("app --layout keys") == CommandResult {
      stdout: """
        Action   Screens  Mac   Windows           Linux
        Help     a        ⇧⌘/   Ctrl+Shift+/      Ctrl+Shift+/
        Help     b        ⇧⌘/   Ctrl+Shift+/      Ctrl+Shift+/
        Help     c        ⇧⌘/   Ctrl+Shift+/      Ctrl+Shift+/
        Comment  c        ⌘/    Ctrl+/            Ctrl+/
        Zoom in  c        ⇧⌘=   Ctrl+Shift+=      Ctrl+Shift+=
        Fold     c        ⌃⌥⇧[  Ctrl+Alt+Shift+[  Ctrl+Alt+Shift+[

        No problems found.

        """,
    }
  })
}

test "--symbols keeps Shift for letters and named keys, in each press of a sequence"
    with scenarios {
  text = """
    Delete line = C-S-k
    Outdent = Shift+Tab
    Stop = Shift+F5
    Star = Shift+8
    Sort = Mod+K Mod+! Shift+S _
    """
  with_keymap(text, () => {
    expect run_command("app --layout keys --symbols") == CommandResult {
      stdout: """
        Action       Screens  Mac         Windows                  Linux
        Delete line  global   ⌃⇧K         Ctrl+Shift+K             Ctrl+Shift+K
        Outdent      global   ⇧⇥          Shift+Tab                Shift+Tab
        Stop         global   ⇧F5         Shift+F5                 Shift+F5
        Star         global   *           *                        *
        Sort         global   ⌘K ⌘! ⇧S _  Ctrl+K Ctrl+! Shift+S _  Ctrl+K Ctrl+! Shift+S _

        No problems found.

        """,
    }
  })
}

test "--symbols shows the digits of a French layout" with scenarios {
  text = """
    Tab 1 = Mod+1
    Join = Mod+&
    Tab 2 = Mod+Shift+é
    Stop = Mod+.
    Console = Mod+Shift+²
    Micro = Mod+µ
    """
  rows = """
    Backquote ²
    Digit1 & 1
    Digit2 é 2
    Digit0 à 0 @
    Backslash * µ
    Comma ; .
    KeyQ a A
    """
  with_keymap(text, () => {
    write_file("keys", rows)
    expect run_command("app --layout keys --platform windows --symbols") == CommandResult {
      stdout: """
        Action   Screens  Windows
        Tab 1    global   Ctrl+1
        Join     global   Ctrl+&
        Tab 2    global   Ctrl+2
        Stop     global   Ctrl+.
        Console  global   Ctrl+Shift+²
        Micro    global   Ctrl+Shift+*

        No problems found.

        """,
    }
  })
}

test "--symbols shows a dead key's symbol, and none from the AltGr columns" with scenarios {
  text = """
    Comment = Mod+/
    Outdent = Mod+[
    Fold = Mod+Shift+[
    Degrees = Mod+°
    Accent = Mod+Shift+[Equal]
    """
  rows = """
    Backquote none °
    Digit7 7 / \{
    Digit8 8 ( [
    Minus ß ? \\
    Equal none none
    """
  with_keymap(text, () => {
    write_file("keys", rows)
    expect run_command("app --layout keys --symbols") == CommandResult {
      stdout: """
        Action   Screens  Mac        Windows             Linux
        Comment  global   ⌘/         Ctrl+/              Ctrl+/
        Outdent  global   ⌥⌘8        Ctrl+Alt+8          Ctrl+AltGr+8
        Fold     global   ⌥⌘(        Ctrl+Alt+(          Ctrl+AltGr+(
        Degrees  global   ⌘°         Ctrl+°              Ctrl+°
        Accent   global   ⇧⌘[Equal]  Ctrl+Shift+[Equal]  Ctrl+Shift+[Equal]

        No problems found.

        """,
    }
  })
}

test "--symbols applies to overrides and problems, but not to what was written" with scenarios {
  text = """
    screens: editor, find
    Help = Mod+?
    Notes = Mod+! K
    [editor]
    Block comment = Shift+Mod+/
    Price = Mod+€
    [find]
    overrides: global
    Negate = Mod+Shift+1
    """
  with_keymap(text, () => {
    expect run_command("app --layout keys --symbols") == CommandResult {
      exit_code: 1,
      stdout: """
        Action         Screens  Mac        Windows    Linux
        Help           global   ⌘?         Ctrl+?     Ctrl+?
        Notes          global   ⌘! K       Ctrl+! K   Ctrl+! K
        Block comment  editor   ⌘?         Ctrl+?     Ctrl+?
        Price          editor   (no keys)  (no keys)  (no keys)
        Negate         find     ⌘!         Ctrl+!     Ctrl+!

        app:9: "Negate" (Mod+Shift+1) hides "Notes" (Mod+! K) at line 3, on purpose
            in find: ⌘! on Mac; Ctrl+! on Windows and Linux
        1 override.

        app:2: "Help" (Mod+?) clashes with "Block comment" (Shift+Mod+/) at line 5
            in editor: ⌘? on Mac; Ctrl+? on Windows and Linux
        app:6: "Price" (Mod+€) can never be reached
            on Mac, Windows and Linux: no key of this layout types €
        2 problems: 1 clashing, 0 hiding, 1 unreachable.

        """,
    }
  })
}

test "--symbols doesn't give two different shortcuts the same label" with scenarios {
  with_keymap("Back = Ctrl+<\nOutdent = Ctrl+Shift+[Comma]", () => {
    write_file("keys", "Comma , <\nLess <")
    expect run_command("app -l keys -p linux --symbols") == CommandResult {
      stdout: """
        Action   Screens  Linux
        Back     global   Ctrl+<
        Outdent  global   Ctrl+Shift+,

        No problems found.

        """,
    }
  })
}

test "platforms are named together if --symbols gives them the same label" with scenarios {
  with_keymap("Help = ?\nSearch = S-/", () => {
    expect run_command("app -l keys").stdout
      .contains("on every screen: ⇧/ on Mac; Shift+/ on Windows and Linux\n")
    expect run_command("app -l keys --symbols").stdout
      .contains("on every screen: ? on Mac, Windows and Linux\n")
  })
}

fn expect_list(lines: [Str], findings: [model.Finding], last_line: Str) {
  expect lines.size == 2 * findings.size + 1
  for at, finding in findings {
    expect lines[2 * at] == finding.headline
    expect finding.details.has(lines[2 * at + 1])
  }

  expect lines[2 * findings.size] == last_line
}

fn expect_models_answer(
  app: model.App,
  keyboard: model.Keyboard,
  named: [model.Platform],
  has_symbols: Bool = false,
) {
  var options = named.map(platform => " -p {platform.name}").join("")
  if has_symbols { options.add(" --symbols") }
  result = run_command("app -l keys{options}")
  (cells, printed) = cells_and_problems(result.stdout)
  var lines = printed.lines()

  platforms = model.Platform.all.filter(platform => named.is_empty() or named.has(platform))
  expected = model.Run { app, keyboard, platforms, has_symbols }
  problems = expected.problems()
  overrides = expected.overrides()
  expect cells == expected.cells()
  if not overrides.is_empty() {
    count = if overrides.size == 1 { "1 override." } else { "{overrides.size} overrides." }
    (listed, some(rest)) = printed.cut_text("\n\n") else panic("a blank line ends the overrides")
    expect_list(listed.lines(), overrides, count)
    lines = rest.lines()
  }

  expect_list(lines, problems, model.summary(problems))
  expect result.exit_code == if problems.is_empty() { 0 } else { 1 }
  expect result.stderr == ""
}

test "the whole answer matches a simple model's" (
  drawn: model.Drawn,
  keyboard: model.Keyboard,
  named: model.Platforms,
) with scenarios {
  app = model.App(drawn)
  with_keymap(app.text, () => {
    write_file("keys", keyboard.rows)
    expect_models_answer(app, keyboard, [])
    expect_models_answer(app, keyboard, named)
    expect_models_answer(app, keyboard, named, has_symbols: true)
    for platform in model.Platform.all { expect_models_answer(app, keyboard, [platform]) }
  })
}

test "screens that list one another get the model's answer" (rivals: model.Rivals) with scenarios {
  app = model.App(rivals.drawn())
  with_keymap(app.text, () => {
    write_file("keys", model.Keyboard.full.rows)
    expect_models_answer(app, :full, [])
  })
}

// Lists the two line numbers of each conflict in an answer, whether it's a problem or an override.
fn pairs_told_in(stdout: Str) -> List<List<Text>> {
  stdout.lines()
    .filter_map(line => {
      (headline, other) = line.trim_suffix(", on purpose").cut_text(" at line ")
      pair: List<Text> = [headline.trim_prefix("app:").cut(':').0, try other]
      pair.sorted()
    })
    .sorted()
}

test "overrides: lines neither lose a conflict nor add one" (
  drawn: model.Drawn,
  rivals: model.Rivals,
) with scenarios {
  with_keymap("", () => {
    write_file("keys", model.Keyboard.full.rows)
    for text in [model.App(drawn).text, model.App(rivals.drawn()).text] {
      write_file("app", text)
      write_file("plain", text.replace("overrides:", "#"))
      for platform in model.Platform.all {
        told = run_command("app -l keys -p {platform.name}").stdout
        plain = run_command("plain -l keys -p {platform.name}").stdout.replace("plain:", "app:")
        expect pairs_told_in(told) == pairs_told_in(plain)
        expect cells_and_problems(told).0 == cells_and_problems(plain).0
      }
    }
  })
}

// Takes the labels out of an answer. Each conflict is left with its screens and its platforms.
fn without_labels(stdout: Str) -> List<Text> {
  (rows, findings) = cells_and_problems(stdout)
  var kept = rows.map(row => row[..2].join("  ")), has_labels = false
  for line in findings.lines() {
    if has_labels {
      platforms = model.Platform.all.filter(platform => line.contains(platform.title))
      kept.push("{line.cut(':').0}: {platforms}")
    } else {
      kept.push(line)
    }

    has_labels = line.contains(" at line ")
  }

  kept
}

test "--symbols changes only the labels" (drawn: model.Drawn, keyboard: model.Keyboard)
    with scenarios {
  with_keymap(model.App(drawn).text, () => {
    write_file("keys", keyboard.rows)
    before = run_command("app -l keys")
    after = run_command("app -l keys --symbols")
    expect after.exit_code == before.exit_code and after.stderr == ""
    expect without_labels(after.stdout) == without_labels(before.stdout)
  })
}

// There are few words, so that names often share one, and some mean something else in a keymap.
table Word | text: Str {
  message  | "message"
  capital  | "Message"
  global   | "global"
  on       | "on"
  mac      | "mac"
  keyword  | "together:"
  comment  | "#é"
}

type Name = List<Word> where 1 <= it.size <= 4

// Spells out a new name for each of the model's screens. One keeps its name if the new one is
// taken.
fn new_names(drawn: [Name; 4]) -> List<Text> {
  var names = List<Text>()
  for at, words in drawn {
    name = words.map(word => word.text).join(" ")
    names.push(if name == "global" or names.has(name) { model.screens[at] } else { name })
  }

  names
}

fn renamed(text: Str, names: [Text]) -> Text {
  var changed: Text = text
  for at, name in names { changed = changed.replace(model.screens[at], name) }
  changed
}

// Takes an answer apart into the cells of its table, without their padding, and the lines below it.
fn cells_and_problems(stdout: Str) -> (List<List<Text>>, Text) {
  (labels, some(problems)) = stdout.cut_text("\n\n") else panic("an answer starts with a table")
  cells = labels.lines().map(row => {
    row.split_text("  ").filter(cell => not cell.is_empty()).map(cell => "{cell.trim()}")
  })

  (cells, problems)
}

test "renaming screens changes only their names" (app: model.Drawn, drawn: [Name; 4])
    with scenarios {
  names = new_names(drawn)
  text = model.App(app).text
  with_keymap(text, () => {
    before = run_command("app -l keys")
    write_file("app", renamed(text, names))
    after = run_command("app -l keys")
    expect after.exit_code == before.exit_code and after.stderr == ""
    expect cells_and_problems(after.stdout) == cells_and_problems(renamed(before.stdout, names))
  })
}

// Lists the screens that an answer names, in its table and in its problems.
fn screens_named_in(stdout: Str) -> List<Text> {
  (rows, problems) = cells_and_problems(stdout)
  var named = rows[1..].flat_map(row => row[1].split_text(", ").map(name => "{name}"))
  for line in problems.lines() {
    (occasion, _) = line.cut_last(':')
    if occasion.strip_prefix("    in ") is some(name) { named.push(name) }
    if occasion.strip_prefix("    while ") is some(pair) {
      for name in pair.trim_suffix(" are both active").split_text(" and ") { named.push(name) }
    }
  }

  named
}

test "an answer only names declared screens" (app: model.Drawn, drawn: [Name; 4]) with scenarios {
  names = new_names(drawn)
  text = model.App(app).text
  with_keymap(renamed(text, names), () => {
    for name in screens_named_in(run_command("app -l keys").stdout) {
      expect name == "global" or names.has(name)
    }
  })
}
