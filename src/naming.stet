// Quantities that are named once, and then used by name as variables are.
//
// A formula means what it would written out, with a copy of a definition in place of each use. That
// could double its size with each definition, so it's never done. The code makes the
// formula's *full tree* instead, which has that same shape, but in which all the uses of a
// definition share one subtree. A full tree is quick to make, and has the right labels and
// constants. But it may have more paths than could ever be walked, so it never leaves the package.
part proofs/naming

import ./expression { Expr, MissingValue }
import ./fraction { Fraction }
import ./meaning { Assignment, are_well_named, defines, is_mistake, is_substituted, mentions }

pub data Definition { name: Text, formula: Expr }

Definition is Shown {
  fn text(self) -> Text { "{@name} = {@formula}" }
}

// A name is used too early if it's in its own definition or an earlier one.
pub type NameMistake = defined_twice | used_too_early

// The index is that of the first definition at fault.
pub data BadName { index: Size, name: Text, mistake: NameMistake }

BadName is Shown {
  fn text(self) -> Text {
    match @mistake {
      :defined_twice => "{@name} is defined a second time at definitions[{@index}]"
      :used_too_early => "{@name} is used in definitions[{@index}] before it's defined"
    }
  }
}

// A list in which each definition has a name of its own, and uses only those before it.
pub type Definitions {
  pub readonly list: List<Definition>,
  indexes: Map<Text, Size>,
  internal readonly full_trees: Map<Text, Expr>,
}
  claim are_consistent(@list, @indexes, @full_trees)

spec fn are_consistent(
  list: [Definition],
  indexes: Map<Text, Size>,
  full_trees: Map<Text, Expr>,
) -> Bool {
  opaque
  are_well_named(list, list.size) and is_index(indexes, list) and are_full_trees(list, full_trees)
}

// The map has just the defined names, each with its formula's full tree.
spec fn are_full_trees(list: [Definition], full_trees: Map<Text, Expr>) -> Bool {
  (every name: Text { full_trees.has(name) == defines(list, name) }) and every definition in list {
    full_trees.get(definition.name) is some(full)
      and is_substituted(definition.formula, full_trees, full)
  }
}

// A defined name's full tree, for claims.
pub spec fn Definitions.full_of(self, name: Text) -> Expr? { @full_trees.get(name) }

// The second tree is the formula's full tree.
pub spec fn Definitions.writes_out(self, formula: Expr, full: Expr) -> Bool {
  is_substituted(formula, @full_trees, full)
}

// The name is this variable's, or is defined by a formula whose full tree has the variable.
pub spec fn Definitions.depends_on(self, name: Text, variable: Text) -> Bool {
  if @full_trees.get(name) is some(full) { mentions(full, variable) } else { name == variable }
}

pub spec fn Definitions.needs(self, formula: Expr, variable: Text) -> Bool {
  any name: Text { mentions(formula, name) and @depends_on(name, variable) }
}

// The values cover all the variables that the formula needs, and make it equal the number.
pub spec fn Definitions.is_value(
  self,
  formula: Expr,
  values: Map<Text, Fraction>,
  number: Fraction,
) -> Bool {
  (every variable: Text {
    if @needs(formula, variable) { values.has(variable) }
  })
    and every at: Assignment {
      if at.follows(@list, values) { at.value(formula) == number.value() }
    }
}

pub spec fn Definitions.are_values(
  self,
  values: Map<Text, Fraction>,
  numbers: Map<Text, Fraction>,
) -> Bool {
  (every name, _ in numbers { defines(@list, name) }) and every definition in @list {
    numbers.get(definition.name) is some(number) and @is_value(definition.formula, values, number)
  }
}

pub fn Definitions.empty() -> Definitions {
  claim result.list.is_empty()

  Definitions { list: [], indexes: Map(), full_trees: Map() }
}

pub fn Definitions.new(list: [Definition]) -> Definitions fails BadName {
  claim succeeds == are_well_named(list, list.size)
  claim if succeeds { identical(result.list, list) }
  claim if fails BadName { index, name, mistake } {
    is_mistake(list, index, name, mistake) and are_well_named(list, index)
  }

  indexes = index_names(list)
  Definitions { list, indexes, full_trees: make_full_trees(list) }
}

internal fn Definitions.full_tree(self, formula: Expr) -> Expr {
  claim @writes_out(formula, result)

  formula.substitute(@full_trees)
}

internal fn Definitions.evaluate(self, formula: Expr, values: Map<Text, Fraction>) -> Fraction
    fails MissingValue {
  claim if succeeds { @is_value(formula, values, result) }
  claim if fails MissingValue { variable } {
    @needs(formula, variable) and not values.has(variable)
  }

  known = @work_out(formula.names().map(name => copy name), values)
  formula.evaluate(known)
}

internal fn Definitions.evaluate_all(self, values: Map<Text, Fraction>) -> Map<Text, Fraction>
    fails MissingValue {
  claim if succeeds { @are_values(values, result) }
  claim if fails MissingValue { variable } {
    not values.has(variable) and any definition in @list { @needs(definition.formula, variable) }
  }

  prove every index, definition in @list {
    every variable: Text {
      @depends_on(definition.name, variable) == @needs(definition.formula, variable)
    }
  } by {
    needs_what_it_names(self, index)
  }

  names = @list.map(definition => definition.name)
  known = @work_out(names, values)
  Map.of(names, name => (name, known[name]))
}

// Returns the values of these names and of all that they use. Each is worked out once, and other
// definitions aren't read, so their variables don't need values.
fn Definitions.work_out(self, names: [Text], values: Map<Text, Fraction>) -> Map<Text, Fraction>
    fails MissingValue {
  claim if succeeds {
    names.all(name => result.has(name)) and @gives(values, result)
  }

  claim if fails MissingValue { variable } {
    @any_depends_on(names, variable) and not values.has(variable)
  }

  var known = Map<Text, Fraction>(), pending = copy names
  while pending.pop() is some(name) {
    invariant every wanted in names { known.has(wanted) or pending.has(wanted) }
    invariant every waiting in pending { @serves(waiting, names) }
    invariant @gives(values, known)

    if known.has(name) { continue }
    unknown = @used_by(name).filter(used => not known.has(used))
    if unknown.is_empty() {
      known[name] = @value_of(name, values, known)
    } else {
      pending.push(name)
      pending.append(unknown)
    }
  }

  known
}

// Returns none for a variable.
internal fn Definitions.index_of(self, name: Str) -> Size? {
  claim (result is not none) == defines(@list, name)
  claim if result is some(index) { index < @list.size and @list[index].name == name }

  @indexes.get(name)
}

fn Definitions.used_by(self, name: Text) -> List<Text> {
  claim every used in result {
    every variable: Text {
      if @depends_on(used, variable) { @depends_on(name, variable) }
    }
  }

  index = @index_of(name) else return []
  proof needs_what_it_names(self, index)
  @list[index].formula.names().map(used => copy used)
}

fn Definitions.value_of(
  self,
  name: Text,
  values: Map<Text, Fraction>,
  known: Map<Text, Fraction>,
) -> Fraction fails MissingValue {
  proved require @gives(values, known)
  claim if succeeds { @gives_one(values, name, result) }
  claim if fails MissingValue { variable } {
    @depends_on(name, variable) and not values.has(variable)
  }

  index = @index_of(name) else {
    return values.get(name) else fail MissingValue { variable: name }
  }

  proof needs_what_it_names(self, index)
  @list[index].formula.evaluate(known) catch _ { panic("the names that it uses come first") }
}

Definitions is Shown {
  fn text(self) -> Text { "{@list}" }
}

fn index_names(list: [Definition]) -> Map<Text, Size> fails BadName {
  claim if succeeds { are_well_named(list, list.size) and is_index(result, list) }
  claim if fails BadName { index, name, mistake } {
    is_mistake(list, index, name, mistake) and are_well_named(list, index)
  }

  var indexes = Map<Text, Size>()
  for index, definition in list {
    invariant is_index(indexes, list[..index])

    if not indexes.has(definition.name) { indexes[definition.name] = index }
  }

  for index, definition in list {
    invariant are_well_named(list, index)

    if indexes[definition.name] < index {
      fail BadName { index, name: definition.name, mistake: :defined_twice }
    }

    for name in definition.formula.names() {
      if indexes.get(name) is some(first) and first >= index {
        fail BadName { index, name, mistake: :used_too_early }
      }
    }
  }

  indexes
}

fn make_full_trees(list: [Definition]) -> Map<Text, Expr> {
  proved require are_well_named(list, list.size)
  claim are_full_trees(list, result)

  var full_trees = Map<Text, Expr>()
  for index, definition in list {
    // A formula names only earlier definitions, which are in the map by now.
    invariant are_full_trees(list[..index], full_trees)

    spec before = full_trees
    full_trees[definition.name] = definition.formula.substitute(full_trees)
    proof one_more_full_tree(list, index, before, full_trees)
  }

  full_trees
}
