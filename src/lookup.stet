// Finds what a job names in the factory's tables.

pub type Kind = class | panel | package | packaging | test | rush

pub data Unlisted { kind: Kind, name: Text }

Unlisted is Shown {
  fn text(self) -> Text { "the factory lists no {@kind.name} called \"{@name}\"" }
}

// A name that's missing is refused, since skipping a misspelled one would change the price unseen.
pub fn listed<T: Owned>(entries: Map<Text, T>, kind: Kind, name: Str) -> read T {
  entries.get(name) else fail Unlisted { kind, name }
}
