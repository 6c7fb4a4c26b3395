// What a list of definitions keeps beside it, and lemmas about that.
part of naming

// The map gives the index of each name's first definition.
spec fn is_index(indexes: Map<Text, Size>, list: [Definition]) -> Bool {
  (every name, index in indexes { index < list.size and list[index].name == name })
    and every index, definition in list {
      indexes.get(definition.name) is some(first) and first <= index
    }
}

pub proof fn is_its_own_full_tree(definitions: Definitions, node: Expr) {
  require definitions.list.is_empty()
  claim definitions.writes_out(node, node)
}

proof fn is_not_used_yet(list: [Definition], index: Int) {
  require are_well_named(list, list.size), 0 <= index < list.size
  claim not defines(list[..index], list[index].name)
  claim every i in 0..=index { not mentions(list[i].formula, list[index].name) }
}

proof fn only_its_names_matter(
  node: Expr,
  before: Map<Text, Expr>,
  after: Map<Text, Expr>,
  full: Expr,
) {
  require is_substituted(node, before, full)
  require every name: Text {
    if mentions(node, name) { identical(after.get(name), before.get(name)) }
  }

  claim is_substituted(node, after, full)

  if node.operator() is not :variable(_) {
    prove every i, argument in node.arguments() {
      is_substituted(argument, after, full.arguments()[i])
    } by {
      only_its_names_matter(argument, before, after, full.arguments()[i])
    }
  }
}

proof fn one_more_full_tree(
  list: [Definition],
  index: Int,
  before: Map<Text, Expr>,
  after: Map<Text, Expr>,
) {
  require are_well_named(list, list.size), 0 <= index < list.size
  require are_full_trees(list[..index], before)
  require after.get(list[index].name) is some(full)
    and is_substituted(list[index].formula, before, full)
  require every name: Text {
    name == list[index].name or identical(after.get(name), before.get(name))
  }

  claim are_full_trees(list[..index + 1], after)

  prove every definition in list[..index + 1] {
    after.has(definition.name) and is_substituted(definition.formula, after, after[definition.name])
  } by {
    only_its_names_matter(definition.formula, before, after, after[definition.name])
  }
}

spec fn Definitions.any_depends_on(self, names: [Text], variable: Text) -> Bool {
  any name in names { @depends_on(name, variable) }
}

// The name depends on no variable that the wanted ones don't.
spec fn Definitions.serves(self, name: Text, wanted: [Text]) -> Bool {
  every variable: Text {
    if @depends_on(name, variable) { @any_depends_on(wanted, variable) }
  }
}

// The values cover all the variables that the name depends on, and make it equal the number.
spec fn Definitions.gives_one(
  self,
  values: Map<Text, Fraction>,
  name: Text,
  number: Fraction,
) -> Bool {
  (every variable: Text {
    if @depends_on(name, variable) { values.has(variable) }
  })
    and every at: Assignment {
      if at.follows(@list, values) { at.of(name) == number.value() }
    }
}

spec fn Definitions.gives(self, values: Map<Text, Fraction>, known: Map<Text, Fraction>) -> Bool {
  every name, number in known { @gives_one(values, name, number) }
}

proof fn needs_its_full_variables(
  definitions: Definitions,
  node: Expr,
  full: Expr,
  variable: Text,
) {
  require definitions.writes_out(node, full)
  claim definitions.needs(node, variable) == mentions(full, variable)

  if node.operator() is not :variable(_) {
    prove every i, argument in node.arguments() {
      definitions.needs(argument, variable) == mentions(full.arguments()[i], variable)
    } by {
      needs_its_full_variables(definitions, argument, full.arguments()[i], variable)
    }
  }
}

proof fn needs_what_it_names(definitions: Definitions, index: Size) {
  require index < definitions.list.size
  claim every variable: Text {
    definitions.depends_on(definitions.list[index].name, variable)
      == definitions.needs(definitions.list[index].formula, variable)
  } by {
    Definition { name, formula } = definitions.list[index]
    needs_its_full_variables(definitions, formula, definitions.full_trees[name], variable)
  }
}

proof fn substituting_keeps_value(
  at: Assignment,
  node: Expr,
  formulas: Map<Text, Expr>,
  full: Expr,
) {
  require is_substituted(node, formulas, full)
  require every name, formula in formulas {
    if mentions(node, name) { at.of(name) == at.value(formula) }
  }

  claim at.value(full) == at.value(node)

  if node.operator() is not :variable(_) {
    prove every i, argument in node.arguments() {
      at.value(full.arguments()[i]) == at.value(argument)
    } by {
      substituting_keeps_value(at, argument, formulas, full.arguments()[i])
    }

    prove at.values_of(full.arguments()) == at.values_of(node.arguments())
  }
}

proof fn names_have_full_values(definitions: Definitions, at: Assignment, count: Int) {
  require at.obeys(definitions.list), 0 <= count <= definitions.list.size
  decreases count
  claim every name, full in definitions.full_trees {
    if defines(definitions.list[..count], name) { at.of(name) == at.value(full) }
  }

  if count > 0 {
    list = definitions.list
    last = list[count - 1]
    names_have_full_values(definitions, at, count - 1)

    substituting_keeps_value(
      at,
      last.formula,
      definitions.full_trees,
      definitions.full_trees[last.name],
    )
  }
}

pub proof fn writing_out_keeps_value(definitions: Definitions, node: Expr, full: Expr) {
  require definitions.writes_out(node, full)
  claim every at: Assignment {
    if at.obeys(definitions.list) { at.value(full) == at.value(node) }
  } by {
    names_have_full_values(definitions, at, definitions.list.size)
    substituting_keeps_value(at, node, definitions.full_trees, full)
  }
}

proof fn only_its_names_have_effect(a: Assignment, b: Assignment, node: Expr) {
  require every name: Text {
    if mentions(node, name) { a.of(name) == b.of(name) }
  }

  claim a.value(node) == b.value(node)

  prove every argument in node.arguments() { a.value(argument) == b.value(argument) } by {
    only_its_names_have_effect(a, b, argument)
  }
}

pub proof fn defining_obeys(definitions: Definitions, at: Assignment, count: Int) {
  require 0 <= count <= definitions.list.size
  decreases count
  claim at.define(definitions.list[..count]).obeys(definitions.list[..count])
  claim every name: Text {
    defines(definitions.list, name) or at.define(definitions.list[..count]).of(name) == at.of(name)
  }

  if count > 0 {
    list = definitions.list
    before = at.define(list[..count - 1])
    after = at.define(list[..count])
    defining_obeys(definitions, at, count - 1)
    is_not_used_yet(list, count - 1)

    prove every i in 0..count {
      after.value(list[i].formula) == before.value(list[i].formula)
    } by {
      only_its_names_have_effect(before, after, list[i].formula)
    }
  }
}
