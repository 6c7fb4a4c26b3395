# linform

A Stet package that rewrites objectives and constraints with maximums, minimums and absolute values
as plain linear ones.
