// A request's line: its approver, and the people above them to whom it may climb.

// The approver of each person who escalates and has one. Those who have left are here too.
pub type Escalations = Map<Int, Int>

// Who is that many steps up from the approver, unless the line has ended by then. This doesn't stop
// at a loop, since going round one again reaches nobody new.
pub spec fn up(escalations: Escalations, author_id: Int, approver_id: Int?, steps: Int) -> Int? {
  claim if result is not none { approver_id is some(first_id) and first_id != author_id }
  decreases max(steps, 0)

  id = try if steps <= 0 {
    approver_id
  } else {
    escalations.get(try up(escalations, author_id, approver_id, steps - 1))
  }

  if id == author_id { none } else { id }
}

pub spec fn is_on_line(
  escalations: Escalations,
  author_id: Int,
  approver_id: Int?,
  id: Int,
) -> Bool {
  any steps: Int {
    steps >= 0 and up(escalations, author_id, approver_id, steps) == some(id)
  }
}

// These are the first people on the line, in order, and each is there once.
pub spec fn begins_line(
  escalations: Escalations,
  author_id: Int,
  approver_id: Int?,
  ids: [Int],
) -> Bool {
  every i in 0..ids.size {
    up(escalations, author_id, approver_id, i) == some(ids[i])
      and every j in 0..i { ids[j] != ids[i] }
  }
}

pub fn line_of(escalations: Escalations, author_id: Int, approver_id: Int?) -> List<Int> {
  claim begins_line(escalations, author_id, approver_id, result)
  claim every id: Int {
    result.has(id) == is_on_line(escalations, author_id, approver_id, id)
  }

  var line = List<Int>(), passed = Set<Int>(), next = approver_id
  while next is some(id) and id != author_id and not passed.has(id) {
    invariant next == if line.last() is some(top) { escalations.get(top) } else { approver_id }
    invariant every on in passed { line.has(on) }
    invariant next is none or every on in line { passed.has(on) }

    line.push(id)
    next = escalations.get(id)
    if next is not none { passed.add(id) }  // Most lines end at once, and need no set.
  }

  prove every steps: Int {
    if up(escalations, author_id, approver_id, steps) is some(id) { line.has(id) }
  } by {
    stays_on(escalations, author_id, approver_id, line, steps)
  }

  line
}

// Once the next person up is nobody new, no later one is.
proof fn stays_on(
  escalations: Escalations,
  author_id: Int,
  approver_id: Int?,
  line: [Int],
  steps: Int,
) {
  require begins_line(escalations, author_id, approver_id, line)
  require if up(escalations, author_id, approver_id, line.size) is some(id) { line.has(id) }
  claim if up(escalations, author_id, approver_id, steps) is some(id) { line.has(id) }
  decreases max(steps, 0)

  if steps > 0 {
    stays_on(escalations, author_id, approver_id, line, steps - 1)
    if up(escalations, author_id, approver_id, steps - 1) is some(below)
        and line.find(below) is some(at) {
      prove up(escalations, author_id, approver_id, steps)
        == up(escalations, author_id, approver_id, at + 1)
    }
  }
}

// An author who isn't on a stranger's line has the same one, though theirs may end with the
// stranger.
pub proof fn is_shared(
  escalations: Escalations,
  stranger_id: Int,
  author_id: Int,
  approver_id: Int?,
) {
  require not escalations.has(stranger_id)
  require not is_on_line(escalations, stranger_id, approver_id, author_id)
  claim every id: Int {
    if id != stranger_id {
      is_on_line(escalations, author_id, approver_id, id)
        == is_on_line(escalations, stranger_id, approver_id, id)
    }
  }

  prove every steps: Int {
    if steps >= 0 {
      is_step_shared(escalations, stranger_id, author_id, approver_id, steps)
    }
  } by {
    shares_step(escalations, stranger_id, author_id, approver_id, steps)
  }
}

spec fn is_step_shared(
  escalations: Escalations,
  stranger_id: Int,
  author_id: Int,
  approver_id: Int?,
  steps: Int,
) -> Bool {
  own = up(escalations, author_id, approver_id, steps)
  up(escalations, stranger_id, approver_id, steps)
    == if own == some(stranger_id) { none } else { own }
}

proof fn shares_step(
  escalations: Escalations,
  stranger_id: Int,
  author_id: Int,
  approver_id: Int?,
  steps: Int,
) {
  require steps >= 0, not escalations.has(stranger_id)
  require not is_on_line(escalations, stranger_id, approver_id, author_id)
  claim is_step_shared(escalations, stranger_id, author_id, approver_id, steps)
  decreases steps

  if steps > 0 {
    shares_step(escalations, stranger_id, author_id, approver_id, steps - 1)
  }
}

// ## Whose lines someone is on

// `steps` has the top person, and everyone who escalates to them, with how far below them they are.
pub type Below { escalations: read Escalations, top_id: Int, steps: Map<Int, Int> }
  claim leads_to(@escalations, @top_id, @steps) and has_all_below(@escalations, @steps, [])

pub fn below(escalations: Escalations, top_id: Int) -> Below {
  claim identical(result.escalations, escalations) and result.top_id == top_id

  next_down = by_approver(escalations)
  var steps = Map.of_pairs([(top_id, 0)]), pending: List<Int> = [top_id]
  while pending.pop() is some(approver_id) {
    invariant leads_to(escalations, top_id, steps) and has_all_below(escalations, steps, pending)
    invariant every id in pending { steps.has(id) }

    ids = next_down.get(approver_id) else continue
    for at, id in ids {
      invariant leads_to(escalations, top_id, steps) and steps.has(approver_id)
      invariant has_all_below(escalations, steps, pending + [approver_id])
      invariant every each in pending { steps.has(each) }
      invariant every done in ids[..at] { steps.has(done) }

      if steps.has(id) { continue }
      steps[id] = steps[approver_id] + 1
      pending.push(id)
    }
  }

  Below { escalations, top_id, steps }
}

// Returns those who escalate to each approver.
fn by_approver(escalations: Escalations) -> Map<Int, List<Int>> {
  claim every id, approver_id in escalations {
    result.get(approver_id) is some(ids) and ids.has(id)
  }

  claim every approver_id, ids in result {
    every id in ids { escalations.get(id) == some(approver_id) }
  }

  var found = Map<Int, List<Int>>()
  for id, approver_id in escalations { found.get_or_insert(approver_id, []).push(id) }
  found
}

// Returns whether the top person is on the line of a request with this author and approver.
pub fn Below.has_line(self, author_id: Int, approver_id: Int?) -> Bool {
  claim result == is_on_line(@escalations, author_id, approver_id, @top_id)

  prove every count: Int {
    if up(@escalations, author_id, approver_id, count) == some(@top_id) {
      approver_id is some(id) and @steps.has(id)
    }
  } by {
    starts_below(@escalations, @steps, author_id, approver_id, count)
  }

  approver_steps = @steps.get(approver_id else return false) else return false

  // The line only ends too soon if its author is on the way, which takes a loop or an assignment.
  if @steps.get(author_id) is some(author_steps) and author_steps <= approver_steps {
    return line_of(@escalations, author_id, approver_id).has(@top_id)
  }

  proof nears_top(@escalations, @top_id, @steps, author_id, approver_id, approver_steps)
  true
}

// Everyone here but the top person escalates to someone who is one step nearer to them.
spec fn leads_to(escalations: Escalations, top_id: Int, steps: Map<Int, Int>) -> Bool {
  steps.get(top_id) == some(0) and every id, count in steps {
    id == top_id
      or (count > 0 and escalations.get(id) is some(next) and steps.get(next) == some(count - 1))
  }
}

// Whoever escalates to someone here is here too, unless that someone is still pending.
spec fn has_all_below(escalations: Escalations, steps: Map<Int, Int>, pending: [Int]) -> Bool {
  every id, approver_id in escalations {
    if steps.has(approver_id) { steps.has(id) or pending.has(approver_id) }
  }
}

proof fn starts_below(
  escalations: Escalations,
  steps: Map<Int, Int>,
  author_id: Int,
  approver_id: Int?,
  count: Int,
) {
  require has_all_below(escalations, steps, [])
  claim if up(escalations, author_id, approver_id, count) is some(id) and steps.has(id) {
    approver_id is some(first_id) and steps.has(first_id)
  }

  decreases max(count, 0)

  if count > 0 {
    starts_below(escalations, steps, author_id, approver_id, count - 1)
  }
}

// Each step up is one nearer the top, so it can't be to an author who is further down.
proof fn nears_top(
  escalations: Escalations,
  top_id: Int,
  steps: Map<Int, Int>,
  author_id: Int,
  approver_id: Int?,
  count: Int,
) {
  require leads_to(escalations, top_id, steps)
  require approver_id is some(id)
    and steps.get(id) is some(most)
    and 0 <= count <= most
    and (steps.get(author_id) else most + 1) > most
  claim approver_id is some(first_id)
    and up(escalations, author_id, approver_id, count) is some(id)
    and steps.get(id) == some(steps[first_id] - count)
  decreases count

  if count > 0 {
    nears_top(escalations, top_id, steps, author_id, approver_id, count - 1)
  }
}
