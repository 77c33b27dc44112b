// Whales are numbered in the order of their birth, and keep that number for life.
pub type WhaleId = Int where it >= 0

// The four founders come before her.
pub const first_calf = 4

pub fn next_born(id: WhaleId) -> WhaleId { id + 1 }

const names: List<Text> = [
  "Orla", "Brine", "Marea", "Tansy", "Coda", "Wren", "Juno", "Pearl", "Isla", "Nim", "Sorrel",
  "Tui",
]

// A name is handed down again long after its last owner has gone.
pub fn name_of(id: WhaleId) -> Text { names[id % names.size] }

expect (name_of(0), name_of(4), name_of(12)) == ("Orla", "Coda", "Orla")
