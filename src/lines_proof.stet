// The terms of the claims about lines, and the lemmas that prove them. None of this runs.
part of lines

// ## What a line is

// Who is that many steps up from the approver, unless the line has ended by then. This doesn't stop
// at a loop, since going round one again reaches nobody new.
pub spec fn up(escalations: Escalations, author_id: Int, approver_id: Int?, steps: Int) -> Int? {
  claim if result is not none { approver_id is some(first_id) and first_id != author_id }
  decreases max(steps, 0)

  id = try if steps <= 0 {
    approver_id
  } else {
    escalations.get(try up(escalations, author_id, approver_id, steps - 1))
  }

  if id == author_id { none } else { id }
}

pub spec fn is_on_line(
  escalations: Escalations,
  author_id: Int,
  approver_id: Int?,
  id: Int,
) -> Bool {
  any steps: Int {
    steps >= 0 and up(escalations, author_id, approver_id, steps) == some(id)
  }
}

// These are the first people on the line, in order, and each is there once.
pub spec fn begins_line(
  escalations: Escalations,
  author_id: Int,
  approver_id: Int?,
  ids: [Int],
) -> Bool {
  every i in 0..ids.size {
    up(escalations, author_id, approver_id, i) == some(ids[i])
      and every j in 0..i { ids[j] != ids[i] }
  }
}

// ## Why `line_of` misses nobody

// Once the next person up is nobody new, no later one is.
proof fn stays_on(
  escalations: Escalations,
  author_id: Int,
  approver_id: Int?,
  line: [Int],
  steps: Int,
) {
  require begins_line(escalations, author_id, approver_id, line)
  require if up(escalations, author_id, approver_id, line.size) is some(id) { line.has(id) }
  claim if up(escalations, author_id, approver_id, steps) is some(id) { line.has(id) }
  decreases max(steps, 0)

  if steps > 0 {
    stays_on(escalations, author_id, approver_id, line, steps - 1)
    if up(escalations, author_id, approver_id, steps - 1) is some(below)
        and line.find(below) is some(at) {
      prove up(escalations, author_id, approver_id, steps)
        == up(escalations, author_id, approver_id, at + 1)
    }
  }
}

// ## Why authors can share a line

// An author who isn't on a stranger's line has the same one, though theirs may end with the
// stranger.
pub proof fn is_shared(
  escalations: Escalations,
  stranger_id: Int,
  author_id: Int,
  approver_id: Int?,
) {
  require not escalations.has(stranger_id)
  require not is_on_line(escalations, stranger_id, approver_id, author_id)
  claim every id: Int {
    if id != stranger_id {
      is_on_line(escalations, author_id, approver_id, id)
        == is_on_line(escalations, stranger_id, approver_id, id)
    }
  }

  prove every steps: Int {
    if steps >= 0 {
      is_step_shared(escalations, stranger_id, author_id, approver_id, steps)
    }
  } by {
    shares_step(escalations, stranger_id, author_id, approver_id, steps)
  }
}

spec fn is_step_shared(
  escalations: Escalations,
  stranger_id: Int,
  author_id: Int,
  approver_id: Int?,
  steps: Int,
) -> Bool {
  own = up(escalations, author_id, approver_id, steps)
  up(escalations, stranger_id, approver_id, steps)
    == if own == some(stranger_id) { none } else { own }
}

proof fn shares_step(
  escalations: Escalations,
  stranger_id: Int,
  author_id: Int,
  approver_id: Int?,
  steps: Int,
) {
  require steps >= 0, not escalations.has(stranger_id)
  require not is_on_line(escalations, stranger_id, approver_id, author_id)
  claim is_step_shared(escalations, stranger_id, author_id, approver_id, steps)
  decreases steps

  if steps > 0 {
    shares_step(escalations, stranger_id, author_id, approver_id, steps - 1)
  }
}

// ## Why `Below` knows whose lines someone is on

// Everyone here but the top person escalates to someone who is one step nearer to them.
spec fn leads_to(escalations: Escalations, top_id: Int, steps: Map<Int, Int>) -> Bool {
  steps.get(top_id) == some(0) and every id, count in steps {
    id == top_id
      or (count > 0 and escalations.get(id) is some(next) and steps.get(next) == some(count - 1))
  }
}

// Whoever escalates to someone here is here too, unless that someone is still pending.
spec fn has_all_below(escalations: Escalations, steps: Map<Int, Int>, pending: [Int]) -> Bool {
  every id, approver_id in escalations {
    if steps.has(approver_id) { steps.has(id) or pending.has(approver_id) }
  }
}

proof fn starts_below(
  escalations: Escalations,
  steps: Map<Int, Int>,
  author_id: Int,
  approver_id: Int?,
  count: Int,
) {
  require has_all_below(escalations, steps, [])
  claim if up(escalations, author_id, approver_id, count) is some(id) and steps.has(id) {
    approver_id is some(first_id) and steps.has(first_id)
  }

  decreases max(count, 0)

  if count > 0 {
    starts_below(escalations, steps, author_id, approver_id, count - 1)
  }
}

// Each step up is one nearer the top, so it can't be to an author who is further down.
proof fn nears_top(
  escalations: Escalations,
  top_id: Int,
  steps: Map<Int, Int>,
  author_id: Int,
  approver_id: Int?,
  count: Int,
) {
  require leads_to(escalations, top_id, steps)
  require approver_id is some(id)
    and steps.get(id) is some(most)
    and 0 <= count <= most
    and (steps.get(author_id) else most + 1) > most
  claim approver_id is some(first_id)
    and up(escalations, author_id, approver_id, count) is some(id)
    and steps.get(id) == some(steps[first_id] - count)
  decreases count

  if count > 0 {
    nears_top(escalations, top_id, steps, author_id, approver_id, count - 1)
  }
}
