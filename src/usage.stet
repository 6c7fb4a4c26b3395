// Finds the definitions that a problem's rows depend on. The others get no helpers.
import ./direction { suits }
import ./expression { Expr }
import ./problem { Problem, Root, Subtree }

// Says of each definition whether the objective or a constraint uses it, directly or through
// others. A use inside a constant, such as one that's multiplied by 0, doesn't count.
pub fn used_definitions(problem: Problem) -> List<Bool> {
  claim result.size == problem.definitions.list.size and are_usable(problem, result)

  var used = List.filled(problem.definitions.list.size, false)
  if used.is_empty() { return used }

  mark_uses(edit used, problem, :objective)
  for index in 0..problem.constraints.size {
    mark_uses(edit used, problem, :left(index))
    mark_uses(edit used, problem, :right(index))
  }

  for index in reverse 0..used.size {
    if used[index] { mark_uses(edit used, problem, :definition(index)) }
  }

  used
}

fn mark_uses(edit used: List<Bool>, problem: Problem, root: Root) {
  proved require used.size == problem.definitions.list.size and are_usable(problem, used)
  proved require if root is :definition(index) { used.get(index) == true }
  claim used.size == old used.size and are_usable(problem, used)

  top = problem.top(root)
  prove is_usable(problem, top.full_tree()) by {
    direction.full_labels_find_misuse(problem.definitions, top.stated, top.full_tree(), :down)
    direction.full_labels_find_misuse(problem.definitions, top.stated, top.full_tree(), :up)
    direction.full_labels_find_misuse(problem.definitions, top.stated, top.full_tree(), :both_ways)
  }

  var pending: List<Subtree> = [top]
  while pending.pop() is some(node) {
    invariant used.size == old used.size and are_usable(problem, used)
    invariant every other in pending {
      other.is_from(problem) and is_usable(problem, other.full_tree())
    }

    if node.full_tree().constant_value() is not none { continue }
    if node.stated.operator() is :variable(name)
        and problem.definitions.index_of(name) is some(index) {
      used[index] = true
    }

    for position in 0..node.stated.arguments().size {
      invariant every other in pending {
        other.is_from(problem) and is_usable(problem, other.full_tree())
      }

      proof arguments_bend_no_more(node.full_tree(), position)
      pending.push(node.child(position))
    }
  }
}

// What a problem uses has a label if the problem is accepted, and is linear if that has no bends.
pub spec fn is_usable(problem: Problem, full: Expr) -> Bool {
  (direction.has_misuse(problem) or full.curvature() != :unknown)
    and (not direction.has_no_bends(problem) or full.curvature() == :linear)
}

pub spec fn are_usable(problem: Problem, used: [Bool]) -> Bool {
  every index, definition in problem.definitions.list {
    if used.get(index) == true and problem.definitions.full_of(definition.name) is some(full) {
      is_usable(problem, full)
    }
  }
}

proof fn arguments_bend_no_more(node: Expr, position: Int) {
  require node.constant_value() is none, 0 <= position < node.arguments().size
  claim if node.curvature() != :unknown { node.arguments()[position].curvature() != :unknown }
  claim if node.curvature() == :linear { node.arguments()[position].curvature() == :linear }
}
