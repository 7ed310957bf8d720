// Names and amounts. Each one's range is part of its type, so it's checked once, where it's read
// from a request or from the disk.

pub const max_seconds = 600
pub const max_price = 1_000_000_000_000

pub type Seconds = Int where 1 <= it <= max_seconds  // The length of a spot or of a break.
pub type Price = Int where 1 <= it <= max_price      // What one showing pays, in any one unit.
pub type Showings = Int where 0 <= it <= 1_000_000_000
pub type CapShowings = Int where 1 <= it <= 100
pub type Span = Int where 1 <= it <= 86_400  // The seconds for which a spot counts toward a cap.

// The name of a campaign, a category, a language or a region.
pub type Name = Text where is_name(it)

pub type BreakId = Text

fn is_name(text: Str) -> Bool {
  1 <= text.size <= 32 and text.bytes.all(c => c is 'a'..='z' | '0'..='9' | '-')
}
