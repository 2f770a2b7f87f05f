// What the tests of every screen expect of it.

pub fn expect_fits(shown: Str) {
  expect shown.lines().filter(line => line.size > 78).is_empty()
}
