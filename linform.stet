// Rewrites objectives and constraints that contain maximums, minimums and absolute values as plain
// linear ones, with exact coefficients.

pub module

import ./src/fraction

pub type Fraction = fraction.Fraction
