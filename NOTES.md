# Notes

## Rules that must always hold
1. Moving a quantifier, outward or inward, never changes whether my formula is true, as long as no domain is empty.
2. No quantifier ever captures a name that it didn't bind before, be it a variable, a constant or a listed value.
3. Names don't clash. One that's introduced isn't in my formulas, my values or my reserved names, and the table lists it once. After pulling out or Skolemizing, no variable has the name of one of my predicates, functions or constants, or a name that I reserved.
4. A witness takes only for-all variables that enclose it, and my formula can be satisfied exactly when its Skolem form can.
5. An expansion is true exactly when my formula is, if the listed values are all that there are.
6. A result never says that it's equivalent when it isn't.
7. The job is finished: no quantifier is left behind the prefix, none could go further in, no there-exists is left beside the witnesses, and none is left over a listed sort.
8. No rewrite that takes a limit returns a larger result, or refuses one that fits.
9. A script declares each sort, predicate, function and constant once, and uses it only as declared. It can be satisfied exactly when my rules can, with each constant and function giving a member of its declared sort, and each listed sort having just its values, all different.
10. My rules are refused a script exactly when a name needs two different declarations, a value is in two lists, a witness that they use has two rows or is also a listed value, or a variable or a returned declaration has a sort whose list is empty. So a script never takes a witness for a listed value.
11. Each label goes with the rule that has the same place in my list of rules.
12. A comment hides nothing past the end of its line.
13. A program that imports the package can be proved and released, whichever calls it uses, with no special options and no edits to its copy.

## Other rules that a user would notice
**Text**
- `max_nesting` counts a term's levels apart from those of the formula around it.
- A `ParseError` counts lines by their line feeds, so a carriage return alone is one more column.

**Rewrites**
- A renamed `x` becomes `x_2`, `x_3` and so on. Its witness is `sk_x`, or `sk_x_2` if that's taken.
- In `prenex` and `skolemize`, the first variable of each name that stays in a formula keeps that name, unless rule 3 forbids it, and later ones are renamed. `expand_listed` renames a variable that it keeps only if a listed value has its name, and then each copy gets its own row.
- `prenex` keeps a quantifier that binds nothing. `miniscope` and `skolemize` drop it, and it gets no witness.
- `prenex` puts first the there-exists that no for-all encloses, even if starting with a for-all would save an alternation.
- `miniscope` gathers the parts that use a variable where the first of them stood, and the other parts keep their order.
- Over an empty list of values, a for-all becomes `true`, and a there-exists `false`.

**Scripts**
- A rule uses a name only as a predicate, a function or a constant, and not as a variable or a sort. Rows and declarations for any other name are ignored even if they disagree or repeat a witness, but a value in two lists is always refused.
- A declaration may be repeated, or say what a row or a list says. A witness's row may never repeat a list, even with the same sort, and that refusal has no rule's number.
- `=` has only its own declaration. Rules are refused if they use it with other than two terms or as a term, or use it beside a declaration, a row or a listed value of that name, even a declaration of two terms of one sort.
- Quantifiers touch, and so share a list, even across an `and` or `or` of one part.
- A refusal's text has the label just as I gave it, with nothing escaped.
- The demo's script has the Skolem form's rows and no lists, and isn't indented.
