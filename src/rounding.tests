test "a flow's fractions add up if it's rounded as a total, and are otherwise dropped" {
  (way, expected) = each((Rounding.as_totals, [0, 1, 0, 1, 0]), (Rounding.each_month, [0; 5]))
  var carried = 0.0
  for whole in expected { expect way.book(edit carried, 0.4) == whole }
}
