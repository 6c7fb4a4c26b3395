// Lemmas about building, listing and evaluating expressions.
part of expression

proof fn is_its_own_total(expression: Expr) {
  claim every at: Assignment {
    rational.total([at.value(expression)]) == at.value(expression)
  } by {
    rational.total_of_one(at.value(expression))
  }
}

// The subtrees that a walk from the top has left to visit, with the next one last. `evaluate` goes
// over the walk backward, and its stack holds the values of just these.
spec fn waiting(top: Expr, visited: [Expr]) -> [Expr] {
  node = visited.last() else return [top]
  before = waiting(top, visited[..visited.size - 1])
  before[..max(before.size - 1, 0)] + node.arguments().reversed()
}

spec fn is_walk(top: Expr, visited: [Expr]) -> Bool {
  every step, node in visited { identical(waiting(top, visited[..step]).last(), some(node)) }
}

spec fn any_mentions(trees: [Expr], name: Text) -> Bool {
  any tree in trees { mentions(tree, name) }
}

spec fn are_substituted(trees: [Expr], formulas: Map<Text, Expr>, full: [Expr]) -> Bool {
  full.size == trees.size and every i, tree in trees { is_substituted(tree, formulas, full[i]) }
}

proof fn one_more_visit(top: Expr, visited: [Expr], rest: [Expr], node: Expr) {
  require is_walk(top, visited), identical(waiting(top, visited), rest + [node])
  claim is_walk(top, visited + [node])
  claim identical(waiting(top, visited + [node]), rest + node.arguments().reversed())
}

proof fn visit_keeps_names(visited: [Expr], rest: [Expr], node: Expr, name: Text) {
  claim (has_variable(visited, name) or any_mentions(rest + [node], name))
    == (has_variable(visited + [node], name)
      or any_mentions(rest + node.arguments().reversed(), name))
}

proof fn step_back(top: Expr, visited: [Expr], step: Int) {
  spec before = waiting(top, visited[..step])

  require is_walk(top, visited), 0 <= step < visited.size

  claim before.size > 0 and identical(before[before.size - 1], visited[step])
  claim identical(
    waiting(top, visited[..step + 1]),
    before[..before.size - 1] + visited[step].arguments().reversed(),
  )
}

proof fn arguments_may_be_reversed(at: Assignment, node: Expr) {
  claim at.apply(node.operator(), at.values_of(node.arguments().reversed())) == at.value(node)

  values = at.values_of(node.arguments())
  prove at.values_of(node.arguments().reversed()) == values.reversed()
  rational.reversing_changes_nothing(values)
}

proof fn nothing_to_substitute(node: Expr, formulas: Map<Text, Expr>) {
  require every name: Text { not formulas.has(name) }
  claim is_substituted(node, formulas, node)

  prove every argument in node.arguments() { is_substituted(argument, formulas, argument) } by {
    nothing_to_substitute(argument, formulas)
  }
}
