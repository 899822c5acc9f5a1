// The game's numbers, which the server enforces and the page posts.
pub const fewest_players = 2
pub const most_players = 6

// The hardest order, brown and blue, takes six torches and two quenches with no help.
pub const rounds = 10

// How many bars a contest can have.
pub const contest_lengths: List<Int> = [3, 5, 7]

// How long someone may hold the torch before the others can skip their turn.
pub const patience = 90s

// How long the latest bar has to go without a change before its players can take over as host.
pub const takeover_days = 7

// Anyone can create an account, so these keep one from filling the server. A workshop's bars are
// also deleted in one change, and all read for its standings.
pub const most_workshops = 100       // that a person is in
pub const most_bars = 2_000          // in a workshop
pub const most_daily_starts = 1_000  // by one person
