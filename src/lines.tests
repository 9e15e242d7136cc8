import random

const author = 9

// The approver is 1, and each pair is someone who escalates and their approver.
fn line_with(pairs: [(Int, Int)]) -> List<Int> { line_of(Map.of_pairs(pairs), author, 1) }

test "a line goes on for as long as people escalate" {
  expect line_of(Escalations(), author, none) == []
  expect line_with([]) == [1]
  expect line_with([(2, 3), (1, 2)]) == [1, 2, 3]
  expect line_with([(1, 2), (3, 4)]) == [1, 2]
}

test "a line ends just before its author" {
  expect line_with([(1, 2), (2, author), (author, 3)]) == [1, 2]
  expect line_of(Map.of_pairs([(author, 1)]), author, author) == []
}

test "a line ends just before anyone who is already on it" {
  expect line_with([(1, 2), (2, 3), (3, each(1, 2, 3))]) == [1, 2, 3]
}

test "those below someone are those whose lines they're on" (seed: u64) {
  var rng = random.new(seed), escalations = Escalations()
  for id in 1..=7 {
    if rng.below(5) > 0 { escalations[id] = 1 + rng.below(7) }
  }

  for top_id in 1..=7 {
    found = below(escalations, top_id)
    for author_id in 1..=7 {
      expect not found.has_line(author_id, none)
      for approver_id in 1..=7 {
        expect found.has_line(author_id, approver_id)
          == line_of(escalations, author_id, approver_id).has(top_id)
      }
    }
  }
}
