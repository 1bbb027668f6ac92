# Reviews

## 2027-01-09, of 77c6870
**No bug found.**

### What was tried
All of it went through a caller of my own, with checks that share no code with the package or its tests.
- 75,000 random formulas, with odd names (empty, keywords, quotes, NUL, `sk_x`, `x_2`), empty prefixes and junctions of one part. Each was printed and read back, and rewritten. I checked `max_size` at the result's size and one below it, the tables, negation normal form and the alternations of `prenex`.
- 190,000 random scripts, with lists, rows and labels that clash with other names. Each was read back and checked for sorts, repeated names and labels, and the shorter ones were compared with their rules in random models. No real solver was at hand, so none has run a script yet.
- About 40 odd or malformed texts for `parse`, the edge of `max_nesting`, and the demo.
- Thirteen large shapes of formula through four rewrites and `smt_script`, long chains of `=`, 100,000 equal labels, and results near the default `max_size`. Only `miniscope` took more than a few seconds, apart from the deep formulas of gap 6.

### Gaps for the owner to decide
README.md or NOTES.md names each of these, or the way around it. Each could still hurt a user. The worst is first.
1. **Leaving out a Skolem form's rows changes the solver's answer, with no warning.** Skolemize `exists a, b: Person. a != b`, and write its script with `Person` listed as `ann` alone, but no rows. The witnesses get the sort `""`, so the script can be satisfied, though the rule can't. The other way round, Skolemize `exists a: Person. p(a)` and `exists a: Person. not p(a)` separately. Without rows their script asserts both `($p $sk_a)` and its negation, though the rules can be satisfied.
2. **A witness that has a listed value's name becomes that value, even with its row.** Skolemize `exists a: Person. p(a)` without `reserved`. Pass the result, its rows and `forall x: Person. x = bo <-> p(x)`, with `Person` listed as `sk_a` and `bo`. The script isn't refused, and can't be satisfied, though the rules can. NOTES.md lets a declaration repeat a row or a list, but doesn't say whether a row may repeat a list.
3. **`miniscope` takes minutes on a long prefix.** Join 30,000 rules `(forall o: Order. exists a: Person. kind_N(o) -> approves(a, o))` with `and`, and take the prenex form. `miniscope` of that took 79 s and 101 s in two runs, and 5 s for 10,000 rules. It does 100,000 similar rules in 0.1 s if they aren't pulled out first. `exists x0, …, x70000. edge(x0, x1) and edge(x1, x2) and …` took 172 s. That text is within the default `max_nesting`, and `miniscope` has no limit, so a stranger's text can do this.
4. **A comment swallows the rest of a text whose lines end in a carriage return alone.** `p # c`, a carriage return and `and q` are read as `p`, with no error.
5. **A variable that no quantifier binds is silently a constant.** `large(o) -> exists a. approves(a, o)` becomes `not large(o) or approves(sk_a, o)`, which is about one order. A misspelled variable does the same.
6. **A very deep formula stops the caller's program.** Add 100,000 rules one at a time, by `all_of([so_far, rule])` and `any_of([so_far, rule])` in turn, and `prenex` stops with "The recursion is too deep". 50,000 work. With `all_of` alone it returns, but takes 5 s for 100,000 rules and 20 s for 200,000, a cost that README.md doesn't list.
7. **`miniscope` doesn't enter an `<->`,** so `forall x. p(x) <-> q` comes back as it was, though SPEC.md says "as far inward as they go".
