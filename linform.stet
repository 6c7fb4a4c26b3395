// Rewrites objectives and constraints that contain maximums, minimums and absolute values as plain
// linear ones, with exact coefficients.

pub module

import ./src/direction
import ./src/expression
import ./src/fraction
import ./src/linear
import ./src/problem
import ./src/rewrite
import ./src/rational

pub type Rational = rational.Rational

pub type Fraction = fraction.Fraction

pub type Expr = expression.Expr
pub type Operator = expression.Operator
pub type Curvature = expression.Curvature
pub type NoArguments = expression.NoArguments
pub type MissingValue = expression.MissingValue

pub type Problem = problem.Problem
pub type Goal = problem.Goal
pub type Constraint = problem.Constraint
pub type Relation = problem.Relation
pub type NodePath = problem.NodePath
pub type Root = problem.Root

pub type Refusal = direction.Refusal
pub type Direction = direction.Direction

pub type LinearProblem = linear.LinearProblem
pub type Row = linear.Row
pub type Term = linear.Term
pub type Source = linear.Source
pub type Helper = linear.Helper
pub type WrongSize = linear.WrongSize

// Returns a linear problem that has the same best value, or fails at the first maximum, minimum or
// absolute value that's used in the wrong direction.
pub fn linearize(original: Problem) -> LinearProblem fails Refusal { rewrite.rewrite(original) }
