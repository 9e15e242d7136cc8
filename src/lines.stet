// A request's line: its approver, and the people above them to whom it may climb.
part lines_proof

// The approver of each person who escalates and has one. Those who have left are here too.
pub type Escalations = Map<Int, Int>

pub fn line_of(escalations: Escalations, author_id: Int, approver_id: Int?) -> List<Int> {
  claim begins_line(escalations, author_id, approver_id, result)
  claim every id: Int {
    result.has(id) == is_on_line(escalations, author_id, approver_id, id)
  }

  var line = List<Int>(), passed = Set<Int>(), next = approver_id
  while next is some(id) and id != author_id and not passed.has(id) {
    invariant next == if line.last() is some(top) { escalations.get(top) } else { approver_id }
    invariant every on in passed { line.has(on) }
    invariant next is none or every on in line { passed.has(on) }

    line.push(id)
    next = escalations.get(id)
    if next is not none { passed.add(id) }  // Most lines end at once, and need no set.
  }

  prove every steps: Int {
    if up(escalations, author_id, approver_id, steps) is some(id) { line.has(id) }
  } by {
    stays_on(escalations, author_id, approver_id, line, steps)
  }

  line
}

// ## Whose lines someone is on

// `steps` has the top person, and everyone who escalates to them, with how far below them they are.
pub type Below { escalations: read Escalations, top_id: Int, steps: Map<Int, Int> }
  claim leads_to(@escalations, @top_id, @steps) and has_all_below(@escalations, @steps, [])

pub fn below(escalations: Escalations, top_id: Int) -> Below {
  claim identical(result.escalations, escalations) and result.top_id == top_id

  next_down = by_approver(escalations)
  var steps = Map.of_pairs([(top_id, 0)]), pending: List<Int> = [top_id]
  while pending.pop() is some(approver_id) {
    invariant leads_to(escalations, top_id, steps) and has_all_below(escalations, steps, pending)
    invariant every id in pending { steps.has(id) }

    ids = next_down.get(approver_id) else continue
    for at, id in ids {
      invariant leads_to(escalations, top_id, steps) and steps.has(approver_id)
      invariant has_all_below(escalations, steps, pending + [approver_id])
      invariant every each in pending { steps.has(each) }
      invariant every done in ids[..at] { steps.has(done) }

      if steps.has(id) { continue }
      steps[id] = steps[approver_id] + 1
      pending.push(id)
    }
  }

  Below { escalations, top_id, steps }
}

// Returns those who escalate to each approver.
fn by_approver(escalations: Escalations) -> Map<Int, List<Int>> {
  claim every id, approver_id in escalations {
    result.get(approver_id) is some(ids) and ids.has(id)
  }

  claim every approver_id, ids in result {
    every id in ids { escalations.get(id) == some(approver_id) }
  }

  var found = Map<Int, List<Int>>()
  for id, approver_id in escalations { found.get_or_insert(approver_id, []).push(id) }
  found
}

// Returns whether the top person is on the line of a request with this author and approver.
pub fn Below.has_line(self, author_id: Int, approver_id: Int?) -> Bool {
  claim result == is_on_line(@escalations, author_id, approver_id, @top_id)

  prove every count: Int {
    if up(@escalations, author_id, approver_id, count) == some(@top_id) {
      approver_id is some(id) and @steps.has(id)
    }
  } by {
    starts_below(@escalations, @steps, author_id, approver_id, count)
  }

  approver_steps = @steps.get(approver_id else return false) else return false

  // The line only ends too soon if its author is on the way, which takes a loop or an assignment.
  if @steps.get(author_id) is some(author_steps) and author_steps <= approver_steps {
    return line_of(@escalations, author_id, approver_id).has(@top_id)
  }

  proof nears_top(@escalations, @top_id, @steps, author_id, approver_id, approver_steps)
  true
}
