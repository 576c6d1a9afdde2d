// What the four households' stories have in common.

pub table Household | title: Literal    | about: Literal {
  shen              | "Teacher Shen"    | "A calligrapher, whose bird asks “Have you eaten?” in his late wife’s voice."
  duoduo            | "Duoduo and Baba" | "Eight years old and new in town, with a father who drives a bus."
  gaos              | "The Gaos"        | "Thirty years married. He rolls the dumplings, and she fills them."
  xiaoman           | "Xiaoman"         | "A courier from the hills, who has told her mother she’s a manager."
}

// How a household is faring, from worst to best.
pub table Mood | label: Literal {
  wretched     | "Wretched"
  troubled     | "Troubled"
  hopeful      | "Hopeful"
  nearly       | "Nearly there"
  happy        | "Happy"
}

// Where a household stands between cuts, and how its story ends if the cutting stops there.
pub data Situation { mood: Mood, problem: Literal, ending_title: Literal, ending: Literal }

// What comes of a household's deed. `neighbor` is the household whose story spilled into this one.
pub data Turn<Trouble> { next: Trouble, outcome: Literal, neighbor: Household? }

pub fn alone<Trouble>(take next: Trouble, outcome: Literal) -> Turn<Trouble> {
  Turn { next, outcome, neighbor: none }
}

pub fn through<Trouble>(
  neighbor: Household,
  take next: Trouble,
  outcome: Literal,
) -> Turn<Trouble> {
  Turn { next, outcome, neighbor }
}
