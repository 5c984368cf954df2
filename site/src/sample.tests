import ./reading { unexplained }

test "the sample has the three problems that it's meant to" {
  ideas = unexplained(sample_book().sections).map(use => use.idea)
  expect ideas == ["baker’s percentage", "acidity", "crumb"]
}
