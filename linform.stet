// Rewrites objectives and constraints that contain maximums, minimums and absolute values as plain
// linear ones, with exact coefficients.

pub module

import ./src/expression
import ./src/fraction

pub type Fraction = fraction.Fraction

pub type Expr = expression.Expr
pub type Operator = expression.Operator
pub type Curvature = expression.Curvature
pub type NoArguments = expression.NoArguments
pub type MissingValue = expression.MissingValue
