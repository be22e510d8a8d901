// Runs the command on generated keymaps. The helpers come first, and then the tests.
import server/scenarios
import ../main { answer }
import ../model

with scenarios

// An answer, taken apart. `findings` is all that's below the table: overrides, and then problems.
type Printed { cells: List<List<Text>>, findings: Text }

// The table's cells lose their padding.
fn Printed.new(stdout: Str) -> Printed {
  (rows, some(findings)) = stdout.cut_text("\n\n") else panic("an answer starts with a table")
  cells = rows.lines().map(row => {
    row.split_text("  ").filter(cell => not cell.is_empty()).map(cell => "{cell.trim()}")
  })

  Printed { cells, findings }
}

// Lists the two line numbers of each conflict, whether it's a problem or an override.
fn Printed.pairs(self) -> List<List<Text>> {
  @findings.lines()
    .filter_map(line => {
      (headline, other) = line.trim_suffix(", on purpose").cut_text(" at line ")
      pair: List<Text> = [headline.trim_prefix("app:").cut(':').0, try other]
      pair.sorted()
    })
    .sorted()
}

// Takes the labels out. Each conflict is left with its screens and its platforms.
fn Printed.without_labels(self) -> List<Text> {
  var kept = @cells.map(row => row[..2].join("  ")), has_labels = false
  for line in @findings.lines() {
    if has_labels {
      platforms = model.Platform.all.filter(platform => line.contains(platform.title))
      kept.push("{line.cut(':').0}: {platforms}")
    } else {
      kept.push(line)
    }

    has_labels = line.contains(" at line ")
  }

  kept
}

// Lists the screens that are named, in the table and below it.
fn Printed.screens(self) -> List<Text> {
  var named = @cells[1..].flat_map(row => row[1].split_text(", ").map(name => "{name}"))
  for line in @findings.lines() {
    (occasion, _) = line.cut_last(':')
    if occasion.strip_prefix("    in ") is some(name) { named.push(name) }
    if occasion.strip_prefix("    while ") is some(pair) {
      for name in pair.trim_suffix(" are both active").split_text(" and ") { named.push(name) }
    }
  }

  named
}

fn expect_list(lines: [Str], findings: [model.Finding], last_line: Str) {
  expect lines.size == 2 * findings.size + 1
  for at, finding in findings {
    expect lines[2 * at] == finding.headline
    expect finding.details.has(lines[2 * at + 1])
  }

  expect lines[2 * findings.size] == last_line
}

fn expect_models_answer(
  app: model.App,
  keyboard: model.Keyboard,
  named: [model.Platform],
  has_symbols: Bool = false,
) {
  var options = named.map(platform => "-p {platform.name}").join(" ")
  if has_symbols { options.add(" --symbols") }
  result = answer(app.text, options, keyboard.rows)
  printed = Printed(result.stdout)
  var lines = printed.findings.lines()

  platforms = model.Platform.all.filter(platform => named.is_empty() or named.has(platform))
  expected = model.Run { app, keyboard, platforms, has_symbols }
  problems = expected.problems()
  overrides = expected.overrides()
  expect printed.cells == expected.cells()
  if not overrides.is_empty() {
    count = if overrides.size == 1 { "1 override." } else { "{overrides.size} overrides." }
    (listed, some(rest)) =
      printed.findings.cut_text("\n\n") else panic("a blank line ends the overrides")
    expect_list(listed.lines(), overrides, count)
    lines = rest.lines()
  }

  expect_list(lines, problems, model.summary(problems))
  expect result.exit_code == if problems.is_empty() { 0 } else { 1 }
  expect result.stderr == ""
}

// There are few words, so that names often share one, and some mean something else in a keymap.
table Word | text: Str {
  message  | "message"
  capital  | "Message"
  global   | "global"
  on       | "on"
  mac      | "mac"
  keyword  | "together:"
  comment  | "#é"
}

type Name = List<Word> where 1 <= it.size <= 4

// Spells out a new name for each of the model's screens. One keeps its name if the new one is
// taken.
fn new_names(drawn: [Name; 4]) -> List<Text> {
  var names = List<Text>()
  for at, words in drawn {
    name = words.map(word => word.text).join(" ")
    names.push(if name == "global" or names.has(name) { model.screens[at] } else { name })
  }

  names
}

fn renamed(text: Str, names: [Text]) -> Text {
  var changed: Text = text
  for at, name in names { changed = changed.replace(model.screens[at], name) }
  changed
}

test "the whole answer matches a simple model's" (
  drawn: model.Drawn,
  keyboard: model.Keyboard,
  named: model.Platforms,
) {
  app = model.App(drawn)
  expect_models_answer(app, keyboard, [])
  expect_models_answer(app, keyboard, named)
  expect_models_answer(app, keyboard, named, has_symbols: true)
  for platform in model.Platform.all { expect_models_answer(app, keyboard, [platform]) }
}

test "screens that list one another get the model's answer" (rivals: model.Rivals) {
  expect_models_answer(model.App(rivals.drawn()), :full, [])
}

test "overrides: lines neither lose a conflict nor add one" (
  drawn: model.Drawn,
  rivals: model.Rivals,
) {
  layout = model.Keyboard.full.rows
  for keymap in [model.App(drawn).text, model.App(rivals.drawn()).text] {
    for platform in model.Platform.all {
      options = "-p {platform.name}"
      told = Printed(answer(keymap, options, layout).stdout)
      plain = Printed(answer(keymap.replace("overrides:", "#"), options, layout).stdout)
      expect told.pairs() == plain.pairs()
      expect told.cells == plain.cells
    }
  }
}

test "--symbols changes only the labels" (drawn: model.Drawn, keyboard: model.Keyboard) {
  keymap = model.App(drawn).text
  before = answer(keymap, layout: keyboard.rows)
  after = answer(keymap, "--symbols", keyboard.rows)
  expect after.exit_code == before.exit_code and after.stderr == ""
  expect Printed(after.stdout).without_labels() == Printed(before.stdout).without_labels()
}

test "renaming screens changes only their names" (app: model.Drawn, drawn: [Name; 4]) {
  names = new_names(drawn)
  keymap = model.App(app).text
  before = answer(keymap)
  after = answer(renamed(keymap, names))
  expect after.exit_code == before.exit_code and after.stderr == ""
  expect Printed(after.stdout) == Printed(renamed(before.stdout, names))
}

test "an answer only names declared screens" (app: model.Drawn, drawn: [Name; 4]) {
  names = new_names(drawn)
  for name in Printed(answer(renamed(model.App(app).text, names)).stdout).screens() {
    expect name == "global" or names.has(name)
  }
}
