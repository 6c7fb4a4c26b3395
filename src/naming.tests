import /tests/shorthand { named, numbers, v }

fn verdict(list: [Definition]) -> Text {
  definitions = Definitions(list) catch bad { return "{bad}" }
  "{definitions}"
}

test "well-named definitions are kept, and print as they were written" {
  expect verdict([]) == "[]"
  expect verdict([named("a", v("x").abs()), named("b", v("a").plus(v("a")))])
    == "[a = abs(x), b = a + a]"
}

test "a name that's defined twice is refused at its second definition" {
  list = [named("a", v("x")), named("a", v("x"))]
  expect Definitions(list) fails BadName { index: 1, name: "a", mistake: :defined_twice }
  expect verdict(list) == "a is defined a second time at definitions[1]"
}

test "a name can't be used in its own definition or an earlier one, even times 0" {
  expect Definitions([named("a", v("b").times(0)), named("b", v("x"))]) fails BadName {
    index: 0,
    name: "b",
    mistake: :used_too_early,
  }

  expect verdict([named("a", v("a").plus(1))]) == "a is used in definitions[0] before it's defined"
}

test "the first mistake is the one that's reported" {
  a = named("a", v("x"))
  expect verdict([a, named("b", v("a").plus(v("c")).plus(v("b"))), a, named("c", v("c"))])
    == "c is used in definitions[1] before it's defined"
  expect verdict([a, named("b", v("a")), named("a", v("c")), named("c", v("x"))])
    == "a is defined a second time at definitions[2]"
}

test "a full tree follows a use through any number of definitions" {
  definitions =
    Definitions([named("a", v("x").max(1)), named("b", v("a")), named("c", v("y").minus(v("b")))])
  full = definitions.full_tree(v("c").min(v("z")))
  expect "{full}" == "min(y - max(x, 1), z)" and full.curvature() == :concave
}

test "constants count through definitions" {
  definitions =
    Definitions([named("base", v("x").times(0).plus(3)), named("cap", v("base").plus(2))])
  expect definitions.full_tree(v("cap").max(4)).constant_value() == Fraction(5)
}

test "a full tree shares each definition among its uses" {
  var list: List<Definition> = [named("a0", v("x").abs())]
  for t in 1..=200 { list.push(named("a{t}", v("a{t - 1}").plus(v("a{t - 1}")))) }
  expect Definitions(list).full_tree(v("a200")).curvature() == :convex
}

fn report() -> Definitions {
  Definitions([
    named("gap", v("x").minus(5).abs()),
    named("idle", v("z").times(0)),
    named("twice", v("gap").plus(v("gap"))),
  ])
}

test "each definition gets its value, in order, whatever was supplied for it" {
  values = report().evaluate_all(numbers([("z", 7), ("gap", 99), ("x", 2), ("other", 1)]))
  expect values.keys() == ["gap", "idle", "twice"]
  expect values == numbers([("gap", 3), ("idle", 0), ("twice", 6)])
}

test "a formula needs just the variables that it would have written out" {
  only_x = numbers([("x", 2), ("idle", 0)])
  expect report().evaluate(v("twice").plus(v("x")), only_x) == Fraction(8)
  expect report().evaluate(v("idle"), only_x) fails MissingValue { variable: "z" }
  expect report().evaluate(v("gap").plus(v("y")), only_x) fails MissingValue { variable: "y" }
  expect report().evaluate_all(only_x) fails MissingValue { variable: "z" }
}
