// Writes what the audits found, for a person to read.
import printf
import unicode
import ./audit { Audit }
import ./conflict { Conflict }
import ./example
import ./findings { Problem }
import ./keymap { Binding, Keymap }
import ./label
import ./layout { Layout }
import ./override { Override }
import ./press { Obstacle }

pub data Report {
  file_name: Str,
  keymap: read Keymap,
  layout: read Layout,
  audits: [Audit],
  label_style: label.Style,
}

// Returns a table with a row for each binding, and a column for each platform.
pub fn Report.label_table(self) -> Text {
  var heading: List<Text> = ["Action", "Screens"]
  for audit in @audits { heading.push(audit.platform.title) }

  var rows: List<List<Text>> = [heading]
  for at, binding in @keymap.bindings {
    var row: List<Text> = [binding.action, binding.scope.screens.join(", ")]
    for audit in @audits { row.push(@label_in(audit, at)) }
    rows.push(row)
  }

  unicode.format_table(rows, [])
}

fn Report.label_in(self, audit: Audit, binding: Int) -> Text {
  match audit.resolutions[binding] {
    :keys(presses) => label.of(presses, audit.platform, @layout, @label_style)
    :impossible(_) => "(no keys)"
    :other_platform => "n/a"
  }
}

// Returns two lines: which bindings have the problem, and then where and why.
pub fn Report.describe_problem(self, problem: Problem) -> Text {
  (headline, detail) = match problem {
    :conflict(conflict) => @describe_conflict(conflict)
    :unreachable(binding, obstacle) => @describe_unreachable(binding, obstacle)
  }

  two_lines(headline, detail)
}

// Returns two lines: which binding wins over which, and then where.
pub fn Report.describe_override(self, override: Override) -> Text {
  winner = @keymap.bindings[override.winner]
  loser = @keymap.bindings[override.loser]
  headline = if winner.strokes.size == loser.strokes.size {
    "{@introduce(winner)} overrides {mention(loser)}"
  } else {
    "{@introduce(winner)} hides {mention(loser)}, on purpose"
  }

  keys = @keys_on_platforms(override.winner, audit => audit.overrides.has(override))
  two_lines(headline, "{@describe_example(winner, loser)}: {keys}")
}

fn two_lines(headline: Str, detail: Str) -> Text {
  "{printf.replace_control_chars(headline)}\n    {printf.replace_control_chars(detail)}\n"
}

fn Report.describe_conflict(self, conflict: Conflict) -> (Text, Text) {
  first = @keymap.bindings[conflict.first]
  second = @keymap.bindings[conflict.second]
  verb = match conflict.kind {
    :clash => "clashes with"
    :hides => "hides"
  }

  keys = @keys_on_platforms(conflict.first, audit => audit.is_problem(conflict))
  ("{@introduce(first)} {verb} {mention(second)}", "{@describe_example(first, second)}: {keys}")
}

// Words a binding's keys on some of the platforms, as in "⌘K on Mac; Ctrl+K on Linux".
fn Report.keys_on_platforms(self, binding: Int, is_included: fn(Audit) -> Bool) -> Text {
  var platforms_by_label = Map<Text, List<Text>>()
  for audit in @audits {
    if not is_included(audit) { continue }
    platforms_by_label.get_or_insert(@label_in(audit, binding), []).push(audit.platform.title)
  }

  platforms_by_label.map((label, platforms) => "{label} on {listed(platforms)}").join("; ")
}

// Words some screens on which two bindings are both live, as in "in editor".
fn Report.describe_example(self, first: Binding, second: Binding) -> Text {
  match example.choose(first.scope, second.scope, @keymap.screens) {
    :every_screen => "on every screen"
    :one_screen(screen) => "in {screen}"
    :two_screens(a, b) => "while {a} and {b} are both active"
  }
}

fn Report.describe_unreachable(self, binding: Int, obstacle: Obstacle) -> (Text, Text) {
  var platforms = List<Text>()
  for audit in @audits {
    if audit.resolutions[binding] == :impossible(obstacle) { platforms.push(audit.platform.title) }
  }

  reason: Text = match obstacle {
    :no_symbol(symbol) => "no key of this layout types {symbol}"
    :no_position(name) => "this layout has no key named {name}"
    :no_cmd_key => "there's no Cmd key (Mod is Cmd on a Mac and Ctrl elsewhere)"
    :no_win_key => "there's no Win key (Super is Cmd on a Mac and Win elsewhere)"
    :no_alt_gr_key => "this layout has no AltGr key"
    :no_insert_key => "there's no Insert key"
  }

  (
    "{@introduce(@keymap.bindings[binding])} can never be reached",
    "on {listed(platforms)}: {reason}",
  )
}

fn Report.introduce(self, binding: Binding) -> Text {
  "{@file_name}:{binding.line}: \"{binding.action}\" ({binding.written})"
}

fn mention(binding: Binding) -> Text {
  "\"{binding.action}\" ({binding.written}) at line {binding.line}"
}

// Joins one or more names, as in "Mac, Windows and Linux".
fn listed(names: [Text]) -> Text {
  last = names.size - 1
  if last == 0 { names[0] } else { "{names[..last].join(", ")} and {names[last]}" }
}

// Ends the list of overrides, if there is one.
pub fn override_count(overrides: [Override]) -> Text {
  if overrides.is_empty() { "" } else { "{overrides.size.with_noun("override", "overrides")}.\n\n" }
}

pub fn summary(problems: [Problem]) -> Text {
  if problems.is_empty() { return "No problems found.\n" }
  clashes = problems.count(problem => problem is :conflict(Conflict { kind: :clash, .. }))
  hidden = problems.count(problem => problem is :conflict(Conflict { kind: :hides, .. }))
  unreachable = problems.count(problem => problem is :unreachable(_, _))
  "{problems.size.with_noun("problem", "problems")}: {clashes} clashing, {hidden} hiding, {unreachable} unreachable.\n"
}
