// Lists the mistakes that a file's parser finds, each after its line's number.
pub fn mistakes_in<T: Owned>(text: Str, parse: fn(Str) -> T fails Invalid) -> List<Text> {
  _ = parse(text) catch e { return e.mistakes.map(it => "{it.line}: {it.message}") }
  []
}
