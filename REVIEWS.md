# Reviews

## 2027-01-09, a second review, of 43bbb51
**One bug: a program that imports the package and calls any rewrite can't be released.** I found no wrong answer.

### Bug 1. A caller's `stet release` fails
**Input.** Add the package to a new project, and release the example at the top of README.md. These are the steps of test/as_dependency.sh, with `stet release` in place of its `stet run`. I used stet 20270105-b000e3838.
```sh
stet new . tool empty
stet add "$package" logic/quantifiers
sed -n '/^```stet$/,/^```$/p' "$package/README.md" | grep -v '^```' > src/main.stet
stet release
```
**The right answer** is a release in out/. SPEC.md asks for "a package that other programs import", and `stet release` is how a program ships. The example has no claim or `must` line of its own.

**What it did.** It built no release, and the caller's `stet prove` fails in the same way. `--thorough` and `--fresh` don't help.
```
deps/logic.quantifiers/proofs/prefixes.stet:29: not proved: the proof obligation on line 28 isn't proved. …
  It couldn't prove `inner.size <= 1 << 48` for `:quantified(inner, body)` (line 32).
…
release: FAILED: 18 claims aren't proved (deps/logic.quantifiers/proofs/expanding.stet:73, …)
```
- One call is enough, as in `Console.print("{quantifiers.prenex(quantifiers.atom("p")).formula}")`. Each of `prenex`, `miniscope`, `skolemize`, `skolemize_all`, `expand` and `expand_listed` fails alone, with seven or eight claims. A program that calls only `parse`, `names_in`, `for_all` or `smt_script` is released.
- The caller's `stet run`, `stet build` and `stet prove deps` pass. So do `stet prove --thorough`, `stet release` and `stet release demo/main.stet` inside the package, so the gate doesn't see it.

### What was tried
I looked where the first review didn't, through a project that has the package as a dependency.
- 20,000 random sets of rules went through chains of two to five steps, each a rewrite or an `all_of`, and then `smt_script`, with rows, lists, labels and clashing names. A small model finder of my own decided both the rules and the script. They agreed in all 19,875 that fit my limits on size and time, of which 7,182 can't be satisfied. There's still no real solver here.
- 400,000 texts, half of them malformed, went through `parse` and a parser that I wrote from README.md. They had comments, CR LF, missing spaces, names that begin with a keyword, and cut-off ends. The two agreed on every tree, and on which texts to refuse.
- The deepest texts that `parse` allows, in 64 tasks at once, gave the same answers as one at a time. 100,000 texts in a row, with refusals of several kinds, left the memory in use unchanged.
- About 30 large inputs, such as 100,000 sorts, arguments or alternations, a name of 6 MB, the pigeonhole rules for 100 pigeons, and results near `max_size` under deep nesting. Only those of gaps 8 and 9, and their like, took more than six seconds.
- JavaScript and Wasm builds of a caller, and the demo with several lines, a backslash and bad UTF-8.

### More gaps for the owner to decide
These are numbered on from the first review's.

8. **A stranger's 8 KB of text keeps `skolemize` busy for minutes, within both default limits.** Write `exists z. r(z) and ` 400 times, then `(`, `q <-> ` 20 times and `(forall x. exists y. p(x, y)))`. That took 149 s. With 19 of `<->` it took 80 s, against 2 s without the 400, and `prenex` took 19 s. README.md says that a scope is walked again for each quantifier around it, but its figure for that is four seconds. With `max_size: 100_000` and 12 of `<->` it takes 0.2 s.
9. **A result within the default limit can take over twice README.md's "about 2 GB", even with short names.** `prenex` of `q <-> ` 11 times and then `forall x0, …, x4799. p`, which is 33 KB of text, took 4.4 GB and about 20 s. Its table has 9,825,600 rows.
10. **A quantifier doesn't bind a name that stands as a formula, and nothing warns of it.** `forall p. exists q. p <-> q` looks like a true statement about truth values, but `p` and `q` there are predicates. `skolemize` and `miniscope` return `p <-> q` and say `equivalent`, and the script declares `$p` and `$q`. That's right for first-order logic, but someone who brings quantified Boolean formulas gets the answer to another question.
11. **JavaScript and Wasm run out of stack on text that `parse` accepts by default,** as README.md warns. In Node 22, both stop in `miniscope` of `exists x0, …, x3000. e(x0, x1) and e(x1, x2) and …`, though 999 links work. Wasm also stops in `skolemize` and `expand` of `forall x. p(x) -> exists y. r(x, y) and ` written 249 times and then `true`, though 200 work.

## 2027-01-09, of 77c6870
**No bug found.**

### What was tried
All of it went through a caller of my own, with checks that share no code with the package or its tests.
- 75,000 random formulas, with odd names (empty, keywords, quotes, NUL, `sk_x`, `x_2`), empty prefixes and junctions of one part. Each was printed and read back, and rewritten. I checked `max_size` at the result's size and one below it, the tables, negation normal form and the alternations of `prenex`.
- 190,000 random scripts, with lists, rows and labels that clash with other names. Each was read back and checked for sorts, repeated names and labels, and the shorter ones were compared with their rules in random models. No real solver was at hand, so none has run a script yet.
- About 40 odd or malformed texts for `parse`, the edge of `max_nesting`, and the demo.
- Thirteen large shapes of formula through four rewrites and `smt_script`, long chains of `=`, 100,000 equal labels, and results near the default `max_size`. Only `miniscope` took more than a few seconds, apart from the deep formulas of gap 6.

### Gaps for the owner to decide
README.md or NOTES.md names each of these, or the way around it. Each could still hurt a user. The worst is first.
1. **Leaving out a Skolem form's rows changes the solver's answer, with no warning.** Skolemize `exists a, b: Person. a != b`, and write its script with `Person` listed as `ann` alone, but no rows. The witnesses get the sort `""`, so the script can be satisfied, though the rule can't. The other way round, Skolemize `exists a: Person. p(a)` and `exists a: Person. not p(a)` separately. Without rows their script asserts both `($p $sk_a)` and its negation, though the rules can be satisfied.
2. **A witness that has a listed value's name becomes that value, even with its row.** Skolemize `exists a: Person. p(a)` without `reserved`. Pass the result, its rows and `forall x: Person. x = bo <-> p(x)`, with `Person` listed as `sk_a` and `bo`. The script isn't refused, and can't be satisfied, though the rules can. NOTES.md lets a declaration repeat a row or a list, but doesn't say whether a row may repeat a list.
3. **`miniscope` takes minutes on a long prefix.** Join 30,000 rules `(forall o: Order. exists a: Person. kind_N(o) -> approves(a, o))` with `and`, and take the prenex form. `miniscope` of that took 79 s and 101 s in two runs, and 5 s for 10,000 rules. It does 100,000 similar rules in 0.1 s if they aren't pulled out first. `exists x0, …, x70000. edge(x0, x1) and edge(x1, x2) and …` took 172 s. That text is within the default `max_nesting`, and `miniscope` has no limit, so a stranger's text can do this.
4. **A comment swallows the rest of a text whose lines end in a carriage return alone.** `p # c`, a carriage return and `and q` are read as `p`, with no error.
5. **A variable that no quantifier binds is silently a constant.** `large(o) -> exists a. approves(a, o)` becomes `not large(o) or approves(sk_a, o)`, which is about one order. A misspelled variable does the same.
6. **A very deep formula stops the caller's program.** Add 100,000 rules one at a time, by `all_of([so_far, rule])` and `any_of([so_far, rule])` in turn, and `prenex` stops with "The recursion is too deep". 50,000 work. With `all_of` alone it returns, but takes 5 s for 100,000 rules and 20 s for 200,000, a cost that README.md doesn't list.
7. **`miniscope` doesn't enter an `<->`,** so `forall x. p(x) <-> q` comes back as it was, though SPEC.md says "as far inward as they go".
