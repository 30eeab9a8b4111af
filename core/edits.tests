// The claims use these same tests of a range, so a slip in one would get past the proofs.

fn holds(start: Int, end: Int) -> Bool { Range { start: 2, end: 4 }.holds(Range { start, end }) }

fn overlaps(start: Int, end: Int) -> Bool {
  Range { start: 2, end: 4 }.overlaps(Range { start, end })
}

test holds {
  2, 4 => true
  2, 2 => true
  4, 4 => true
  1, 3 => false
  3, 5 => false
}

test overlaps {
  3, 3 => true
  1, 3 => true
  3, 5 => true
  1, 5 => true
  2, 2 => false
  4, 4 => false
  0, 2 => false
  4, 6 => false
}
