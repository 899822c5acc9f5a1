// An apprentice is a toolmaker that the server plays, to make up the numbers. It's known by an id
// that no account can have.

const prefix = "apprentice:"

// There are enough to fill a workshop that has one person in it.
pub const ids: List<Text> =
  ["Cinder", "Flint", "Rivet", "Soot", "Tongs"].map(name => "{prefix}{name}")

// It waits this long before it moves, so that people can follow the play.
pub const thinking_time = 1500ms

pub fn is_apprentice(id: Str) -> Bool { id.starts_with(prefix) }

// Returns none for a person's id.
pub fn name_of(id: Str) -> Text? { Text(try id.strip_prefix(prefix)) }
