import ./samples { links_of_last }

test "a sub-clause relies on a lead-in, and not on a heading or its neighbors" {
  expect links_of_last(["1 Duties", "1.1 You shall not:", "1.1(a) lie; or", "1.1(b) steal."])
    == ["continues its lead-in: 1.1"]
}
