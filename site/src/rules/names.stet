// The names and ids of the things in a plan, and how a new one's are chosen.

// A name's field takes this many characters, and each of those is at most four bytes.
pub const max_name_characters = 60
const max_name_bytes = max_name_characters * 4

pub type Name = Text where it.size <= max_name_bytes
pub type Id = Int where 0 <= it <= 1_000_000

// A name is cut this far short of its limit before it's numbered, so that the number always fits.
const bytes_for_number = 40

// `wanted` if that isn't taken, or else "wanted 2", "wanted 3" and so on.
pub fn unused_name(wanted: Name, taken: [Name]) -> Name {
  var name = wanted, number = 1
  while taken.has(name) {
    number += 1
    name = "{wanted.first_bytes(max_name_bytes - bytes_for_number)} {number}"
  }

  name
}

// The smallest id that isn't taken.
pub fn free_id(taken: [Int]) -> Int {
  claim not taken.has(result)

  var id = 0
  while taken.has(id) { id += 1 }

  id
}

expect unused_name("Offer", ["Offer", "Offer 2"]) == "Offer 3"
expect unused_name("🎭".repeat(60), ["🎭".repeat(60)]) == "{"🎭".repeat(50)} 2"
