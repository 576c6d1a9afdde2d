import ./household { Household }

test "each opening begins in its own moods" {
  moods = Opening.all.map(opening => {
    Household.all.map(household => first_morning(opening).plight(household).situation().mood)
  })

  expect moods == [
    [:troubled, :troubled, :troubled, :troubled],
    [:hopeful, :troubled, :hopeful, :wretched],
    [:wretched, :wretched, :wretched, :wretched],
    [:wretched, :wretched, :wretched, :wretched],
  ]
}
