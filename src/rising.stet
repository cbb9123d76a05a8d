// Lists of positions, such as those of objects or terms, that are in order and have none twice.

// Whether the positions are in order, with none twice and all before `end`.
pub spec fn is_rising(positions: [Size], end: Int) -> Bool {
  every at, position in positions {
    position < end and every earlier in 0..at { positions[earlier] < position }
  }
}

// Positions are added in order, so one that's already there is the last.
pub fn add_position(edit positions: List<Size>, position: Size) {
  if positions.last() != position { positions.push(position) }
}
