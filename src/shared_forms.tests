import ./form_uses { use_of }
import /tests/shorthand { term }

// Slot 1 has a shortcut past slot 0.
fn two_forms() -> SharedForms {
  var shared = SharedForms()
  _ = shared.add(Form { terms: [term(0, 1)] })
  _ = shared.add(Form { terms: [term(1, 1)], uses: [use_of(0, 2)] })
  flat = Form { terms: [term(0, 2), term(1, 1)] }
  shared.add_shortcut(1, Version { form: flat, size: flat.size() })
  shared
}

test "either version of a form expands to the same terms" {
  position = each(0, 1)
  expanded = two_forms().expand(
    Form { uses: [use_of(1, 3)] },
    _ => true,
    (use, _) => if use.slot == 1 { position } else { 0 },
  )
  expect expanded == Form { terms: [term(0, 6), term(1, 3)] }
}

test "a use of a slot that isn't wanted is left whole" {
  expanded = two_forms().expand(Form { uses: [use_of(1, 3)] }, slot => slot == 1, (_, _) => 0)
  expect expanded == Form { terms: [term(1, 3)], uses: [use_of(0, 6)] }
}
