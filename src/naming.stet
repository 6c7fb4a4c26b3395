// Quantities that are named once, and then used by name as variables are.
part proofs/naming

import ./expression { Expr }
import ./meaning { are_well_named, defines, is_mistake, is_substituted, mentions }

pub data Definition { name: Text, formula: Expr }

Definition is Shown {
  fn text(self) -> Text { "{@name} = {@formula}" }
}

// A name is used too early if it's in its own definition or an earlier one.
pub type NameMistake = defined_twice | used_too_early

// The index is that of the first definition at fault.
pub data BadName { index: Size, name: Text, mistake: NameMistake }

BadName is Shown {
  fn text(self) -> Text {
    match @mistake {
      :defined_twice => "{@name} is defined a second time at definitions[{@index}]"
      :used_too_early => "{@name} is used in definitions[{@index}] before it's defined"
    }
  }
}

// A list in which each definition has a name of its own, and uses only those before it.
pub type Definitions {
  pub readonly list: List<Definition>,
  indexes: Map<Text, Size>,
  in_full: Map<Text, Expr>,
}
  claim are_consistent(@list, @indexes, @in_full)

spec fn are_consistent(
  list: [Definition],
  indexes: Map<Text, Size>,
  in_full: Map<Text, Expr>,
) -> Bool {
  opaque
  are_well_named(list, list.size) and is_index(indexes, list) and are_written_out(list, in_full)
}

// The map has just the defined names, each with its formula written out.
spec fn are_written_out(list: [Definition], in_full: Map<Text, Expr>) -> Bool {
  (every name: Text { in_full.has(name) == defines(list, name) }) and every definition in list {
    in_full.get(definition.name) is some(full) and is_substituted(definition.formula, in_full, full)
  }
}

// The full tree is the formula with every use written out.
pub spec fn Definitions.writes_out(self, formula: Expr, full: Expr) -> Bool {
  is_substituted(formula, @in_full, full)
}

pub fn Definitions.empty() -> Definitions {
  claim result.list.is_empty()

  Definitions { list: [], indexes: Map(), in_full: Map() }
}

pub fn Definitions.new(list: [Definition]) -> Definitions fails BadName {
  claim succeeds == are_well_named(list, list.size)
  claim if succeeds { identical(result.list, list) }
  claim if fails BadName { index, name, mistake } {
    is_mistake(list, index, name, mistake) and are_well_named(list, index)
  }

  indexes = index_names(list)
  Definitions { list, indexes, in_full: write_all_out(list) }
}

// The result shares each definition's tree among its uses, so it's quick to make and has the right
// labels. But it may have more paths than could ever be walked, so it never leaves the package.
internal fn Definitions.write_out(self, formula: Expr) -> Expr {
  claim @writes_out(formula, result)

  formula.substitute(@in_full)
}

Definitions is Shown {
  fn text(self) -> Text { "{@list}" }
}

fn index_names(list: [Definition]) -> Map<Text, Size> fails BadName {
  claim if succeeds { are_well_named(list, list.size) and is_index(result, list) }
  claim if fails BadName { index, name, mistake } {
    is_mistake(list, index, name, mistake) and are_well_named(list, index)
  }

  var indexes = Map<Text, Size>()
  for index, definition in list {
    invariant is_index(indexes, list[..index])

    if not indexes.has(definition.name) { indexes[definition.name] = index }
  }

  for index, definition in list {
    invariant are_well_named(list, index)

    proof index_finds_names(indexes, list, index)
    proof index_finds_names(indexes, list, list.size)
    if indexes[definition.name] < index {
      fail BadName { index, name: definition.name, mistake: :defined_twice }
    }

    for name in definition.formula.names() {
      if indexes.get(name) is some(first) and first >= index {
        fail BadName { index, name, mistake: :used_too_early }
      }
    }
  }

  indexes
}

fn write_all_out(list: [Definition]) -> Map<Text, Expr> {
  proved require are_well_named(list, list.size)
  claim are_written_out(list, result)

  var in_full = Map<Text, Expr>()
  for index, definition in list {
    invariant are_written_out(list[..index], in_full)

    spec before = in_full
    in_full[definition.name] = definition.formula.substitute(in_full)
    proof one_more_is_written_out(list, index, before, in_full)
  }

  in_full
}
