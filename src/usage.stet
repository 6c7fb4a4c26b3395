// Finds the definitions that a problem's rows depend on. The others get no helpers.
import ./problem { Problem, Subtree }

// Says of each definition whether the objective or a constraint uses it, directly or through
// others. A use inside a constant, such as one that's multiplied by 0, doesn't count.
pub fn used_definitions(problem: Problem) -> List<Bool> {
  var used = List.filled(problem.definitions.list.size, false)
  if used.is_empty() { return used }

  mark_uses(edit used, problem, problem.top(:objective))
  for index in 0..problem.constraints.size {
    mark_uses(edit used, problem, problem.top(:left(index)))
    mark_uses(edit used, problem, problem.top(:right(index)))
  }

  for index in reverse 0..used.size {
    if used[index] {
      mark_uses(edit used, problem, problem.top(:definition(index)))
    }
  }

  used
}

fn mark_uses(edit used: List<Bool>, problem: Problem, top: Subtree) {
  var pending: List<Subtree> = [top]
  while pending.pop() is some(node) {
    if node.full.constant_value() is not none { continue }
    if node.written.operator() is :variable(name)
        and problem.definitions.index_of(name) is some(index) {
      used[index] = true
    }

    for position in 0..node.written.arguments().size { pending.push(node.child(position)) }
  }
}
