// The game's numbers, which the server enforces and the page posts.
pub const fewest_players = 2
pub const most_players = 6

// The hardest order, brown and blue, takes six torches and two quenches with no help.
pub const rounds = 10

// How long someone may hold the torch before the others can skip their turn.
pub const patience = 90s
