import quantifiers { Formula, all_of, any_of, atom, equal, exists, for_all, term }

test "a rule is printed as it's read aloud" {
  approves = atom("approves", [term("a"), term("copy_of", [term("o")])])
  rule = for_all("o", "Order", exists("a", "Person", approves))
  expect "{rule}" == "forall o: Order. exists a: Person. approves(a, copy_of(o))"
}

test "neighbors share a keyword unless that would give one a sort" {
  rule = for_all("x", "", for_all("y", "S", for_all("z", "", for_all("w", "", atom("p")))))
  expect "{rule}" == "forall x. forall y: S, z, w. p"
}

test "compound operands get parentheses" {
  both = all_of([atom("p"), atom("q")])
  expect "{any_of([both, :negation(both)])}" == "(p and q) or not (p and q)"
  expect "{Formula.implies(both, :iff(atom("p"), both))}" == "p and q -> (p <-> p and q)"
  expect "{all_of([exists("x", "", atom("p")), atom("q")])}" == "(exists x. p) and q"
}

test "equality is infix, and empty junctions are truth values" {
  same = equal(term("a"), term("b"))
  expect "{all_of([same, :negation(same), all_of([]), any_of([])])}"
    == "a = b and a != b and true and false"
}

test "a name that isn't a plain word is quoted" {
  odd = atom("not", [term("Ann Lee"), term(""), term(`a"\`), term("42")])
  expect "{odd}" == `"not"("Ann Lee", "", "a\"\\", 42)`
}

test "a term is printed by itself as it is in a formula" {
  expect "{term("boss_of", [term("Ann Lee"), term("x")])}" == `boss_of("Ann Lee", x)`
}
