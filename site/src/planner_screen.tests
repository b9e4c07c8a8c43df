test "a verdict says how many are left out, and admits it just when the search was cut short" (
  found: Suggestion,
) {
  said = verdict(found)
  expect said.contains("too many plans") != found.is_best
  expect said.contains("Every instrument has a deck") == (found.left_out == 0)
  expect found.left_out == 0
    or said.contains("leaves {found.left_out.with_noun("instrument", "instruments")}")
}
