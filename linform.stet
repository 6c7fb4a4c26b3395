// Rewrites objectives and constraints that contain maximums, minimums and absolute values as plain
// linear ones, with exact coefficients.

pub module

import ./src/bending
import ./src/direction
import ./src/expression
import ./src/fraction
import ./src/linear
import ./src/lp
import ./src/meaning
import ./src/naming
import ./src/problem
import ./src/rational
import ./src/rewrite

pub type Fraction = fraction.Fraction

// These are for claims: the number that a Fraction stands for, a value for every variable, and a
// value for every column.
pub type Rational = rational.Rational
pub type Assignment = meaning.Assignment
pub type Point = meaning.Point

// A point on the line between two others, for `labels_are_true`.
pub type Segment = bending.Segment
pub type Weights = bending.Weights

pub type Expr = expression.Expr
pub type Operator = expression.Operator
pub type Curvature = expression.Curvature
pub trait Numeric = expression.Numeric
pub trait Operand = expression.Operand
pub type NoArguments = expression.NoArguments
pub type MissingValue = expression.MissingValue

pub type Definition = naming.Definition
pub type Definitions = naming.Definitions
pub type BadName = naming.BadName
pub type NameMistake = naming.NameMistake

pub type Problem = problem.Problem
pub type Goal = problem.Goal
pub type Constraint = problem.Constraint
pub type Relation = problem.Relation
pub type NodePath = problem.NodePath
pub type Root = problem.Root

pub type Refusal = direction.Refusal
pub type Use = direction.Use
pub type Direction = direction.Direction

pub type LinearProblem = linear.LinearProblem
pub type Row = linear.Row
pub type Term = linear.Term
pub type Source = linear.Source
pub type Helper = linear.Helper
pub type WrongSize = linear.WrongSize

pub type Unwritable = lp.Unwritable
pub type Place = lp.Place

// Returns a linear problem that has the same best value, or fails at the first maximum, minimum or
// absolute value that's used in the wrong direction.
pub fn linearize(original: Problem) -> LinearProblem fails Refusal {
  // The two problems have the same best value.
  claim if succeeds { meaning.adds_no_solutions(original, result) }
  claim if succeeds { meaning.loses_no_solutions(original, result) }
  claim if succeeds {
    result.goal == original.goal and result.has_distinct_variables()
  }

  // Each variable has a column, and a row names only columns that exist, once each.
  claim if succeeds {
    every name: Text {
      result.variables.has(name) == meaning.is_variable_of(original, name)
    }
  }

  claim if succeeds { result.is_tidy() }

  // Each helper and row leads back to the part of the problem that it came from.
  claim if succeeds { meaning.helpers_lead_back(original, result) }
  claim if succeeds { meaning.rows_lead_back(original, result) }
  claim if succeeds {
    linear.constraints_come_first(result.rows, original.constraints.size)
  }

  // Only a misused bend is refused, and the refusal leads to one.
  claim fails == direction.has_misuse(original)
  claim if fails Refusal { path, expression: bend, pushed, use } {
    direction.is_misuse(original, path, bend, pushed, use)
  }

  claim if direction.has_no_bends(original) {
    succeeds and result.helpers.is_empty() and result.rows.size == original.constraints.size
  }

  proof direction.no_bends_no_misuse(original)
  direction.check(original)
  rewrite.rewrite(original)
}

// Between any two assignments, a convex expression is never above the chord that joins its values
// at the two, a concave one is never below it, and a linear one is on it.
pub proof fn labels_are_true(node: Expr, segment: Segment) {
  spec value = segment.between.value(node)
  spec chord = segment.chord(node)

  require segment.is_straight()

  claim if node.curvature() == :convex { value.is_at_most(chord) }
  claim if node.curvature() == :concave { chord.is_at_most(value) }
  claim if node.curvature() == :linear { value == chord }

  bending.bends_as_labeled(node, segment, :down)
  bending.bends_as_labeled(node, segment, :up)
  bending.bends_as_labeled(node, segment, :both_ways)
}

// The claims on a problem's values are about assignments that obey its definitions. That leaves the
// variables free to have any values.
pub proof fn definitions_can_be_obeyed(definitions: Definitions, at: Assignment) {
  spec whole = at.define(definitions.list)

  claim whole.obeys(definitions.list)
  claim every name: Text {
    meaning.defines(definitions.list, name) or whole.of(name) == at.of(name)
  }

  naming.defining_obeys(definitions, at, definitions.list.size)
}

// Where the definitions are obeyed, a formula means what it would written out.
pub proof fn uses_mean_their_formulas(definitions: Definitions, formula: Expr, full: Expr) {
  require definitions.writes_out(formula, full)
  claim every at: Assignment {
    if at.obeys(definitions.list) { at.value(formula) == at.value(full) }
  }

  naming.writing_out_keeps_value(definitions, formula, full)
}
