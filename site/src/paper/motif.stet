// A shape that can be cut, and the course of action that it stands for. `letter` is how a link
// spells it.
pub table Motif | shape: Literal | meaning: Literal | letter: Char {
  speak         | "magpies"      | "Speak up"       | 's'
  wait          | "plum blossom" | "Wait"           | 'w'
  give          | "carp"         | "Give"           | 'g'
  home          | "lantern"      | "Go home"        | 'h'
}
