// The values that requests and saved rows are made of. A range that's part of a type is checked
// once, where the value is read from a request or from the disk.

pub const max_shops = 10_000
pub const max_name_size = 32
pub const max_cents = 1_000_000_000_000

pub type Cents = Int where 0 <= it <= max_cents
pub type Round = Int where it >= 1
pub type Name = Text where is_name(it)

fn is_name(text: Str) -> Bool {
  1 <= text.size <= max_name_size and text.bytes.all(c => c is 'a'..='z' | '0'..='9' | '-' | '_')
}

// Shops are numbered from 0, in the order that they were enrolled.
pub type Shop = Size
pub type Group = List<Shop>

// A plain subscription is sent a total of each round, and a matched one sums of two rounds.
pub type Kind = plain | matched
