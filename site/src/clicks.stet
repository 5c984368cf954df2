// What kind of click an event's count stands for.

// The second half of a double click is `repeated`, and may fall on what the first half put there.
pub type Click = by_key | single | repeated

pub table click_of(count: Int) -> Click {
  0    => :by_key
  1    => :single
  else => :repeated
}
