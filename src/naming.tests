import ./fraction { Fraction }

fn v(name: Str) -> Expr { Expr.variable(name) }
fn define(name: Str, formula: Expr) -> Definition { Definition { name, formula } }

fn verdict(list: [Definition]) -> Text {
  definitions = Definitions(list) catch bad { return "{bad}" }
  "{definitions}"
}

test "well-named definitions are kept, and print as they were written" {
  expect verdict([]) == "[]"
  expect verdict([define("a", v("x").abs()), define("b", v("a").plus(v("a")))])
    == "[a = abs(x), b = a + a]"
}

test "a name that's defined twice is refused at its second definition" {
  list = [define("a", v("x")), define("a", v("x"))]
  expect Definitions(list) fails BadName { index: 1, name: "a", mistake: :defined_twice }
  expect verdict(list) == "a is defined a second time at definitions[1]"
}

test "a name can't be used in its own definition or an earlier one, even times 0" {
  expect Definitions([define("a", v("b").times(0)), define("b", v("x"))]) fails BadName {
    index: 0,
    name: "b",
    mistake: :used_too_early,
  }

  expect verdict([define("a", v("a").plus(1))]) == "a is used in definitions[0] before it's defined"
}

test "the first mistake is the one that's reported" {
  a = define("a", v("x"))
  expect verdict([a, define("b", v("a").plus(v("c")).plus(v("b"))), a, define("c", v("c"))])
    == "c is used in definitions[1] before it's defined"
  expect verdict([a, define("b", v("a")), define("a", v("c")), define("c", v("x"))])
    == "a is defined a second time at definitions[2]"
}

test "a use is written out through any number of definitions" {
  definitions = Definitions([
    define("a", v("x").max(1)),
    define("b", v("a")),
    define("c", v("y").minus(v("b"))),
  ])
  full = definitions.write_out(v("c").min(v("z")))
  expect "{full}" == "min(y - max(x, 1), z)" and full.curvature() == :concave
}

test "constants count through definitions" {
  definitions =
    Definitions([define("base", v("x").times(0).plus(3)), define("cap", v("base").plus(2))])
  expect definitions.write_out(v("cap").max(4)).constant_value() == Fraction(5)
}

test "writing out shares each definition among its uses" {
  var list: List<Definition> = [define("a0", v("x").abs())]
  for t in 1..=200 { list.push(define("a{t}", v("a{t - 1}").plus(v("a{t - 1}")))) }
  expect Definitions(list).write_out(v("a200")).curvature() == :convex
}
