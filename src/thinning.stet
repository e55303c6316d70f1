// Spaces checks out, so that they cost little however long they go on finding nothing.

// Whether the occasion with this number gets a check. The 1st does, the 4th, the 16th and so on.
pub fn is_due(count: Int) -> Bool {
  count == 1 or (count >= 4 and count % 4 == 0 and is_due(count / 4))
}

expect List.filled_by(100, count => count).filter(is_due) == [1, 4, 16, 64]
