// The chores of the last six days of the year, as the northern rhyme has them.
pub const day_names: List<Literal> = [
  "Sweeping Day", "Tofu Day", "Stewing Day", "Market Day", "Dough Day", "Steamed Bun Day",
]
