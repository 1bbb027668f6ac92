# Notes

## Open questions about the spec
None.

## Rules that must always hold
1. Moving a quantifier, outward or inward, never changes whether my formula is true, as long as no domain is empty.
2. No quantifier ever captures a name that it didn't bind before, be it a variable, a constant or a listed value.
3. A name that's introduced is new: it isn't in my formulas, my values or my reserved names, and it's introduced once. The table lists every one.
4. A witness takes only for-all variables that enclose it, and my formula can be satisfied exactly when its Skolem form can.
5. An expansion is true exactly when my formula is, if the listed values are all that there are.
6. A result never says that it's equivalent when it isn't.
7. The job is finished: no quantifier is left behind the prefix, none could go further in, no there-exists is left beside the witnesses, and none is left over a listed sort.
8. After pulling out or Skolemizing, no variable has the name of one of my predicates, functions or constants, or a name that I reserved.
9. No rewrite returns a result larger than my limit, or refuses one that fits it.
10. A script can be satisfied exactly when my rules can, with each constant and function giving a member of its declared sort, and each listed sort having just its values, all different.
11. A script declares each sort, predicate, function and constant once, and uses it only as declared.
12. My rules are refused a script only if a name needs two different declarations, a value is in two lists, two rows have the same witness, a name that they use is both a witness in my rows and a listed value, or a variable or a returned declaration has a sort whose list is empty.
13. Each label goes with the rule that has the same place in my list of rules.
14. If no rule has a label, the script, the declarations and any refusal are exactly as they are when I leave the labels out.
15. A program that imports the package can be proved and released, whichever calls it uses, with no special options and no edits to its copy.
16. A script never takes a witness in my rows for a listed value.
17. A comment hides nothing past the end of its line.

## Other rules that a user would notice
- An expansion states a third guarantee, `equivalent_over_listed_values`, since either of the spec's two would overstate it.
- A list of values may be empty. A for-all over it becomes `true`, and a there-exists `false`.
- A name that no quantifier binds is a constant, so a witness never takes it as an argument. A caller who means "for all" has to say so.
- `parse` stops at 1,000 levels unless the caller raises `max_nesting`, even for a result that the package printed.
- `miniscope` doesn't enter an `<->`, so `forall x. p(x) <-> q` stays as it is.
- `miniscope` gathers the parts that use a variable where the first of them stood, and the other parts keep their order.
- The limit is on the result alone. A formula over `max_size` is rewritten if its result fits, and is refused if it would come back as it was.
- A renamed `x` becomes `x_2`, `x_3` and so on. Its witness is `sk_x`, or `sk_x_2` if that's taken. The first variable of each name keeps it, unless rule 8 forbids that.
- `prenex` puts first the there-exists that no for-all encloses, even if starting with a for-all would save an alternation.
- `prenex` keeps a quantifier that binds nothing. `miniscope` and `skolemize` drop it, and it gets no witness.
- `skolemize` leaves each for-all where it stands, and renames it for rule 8, or if an earlier for-all of the same formula has its name.
- A witness's arguments are in the order of their quantifiers, outermost first.
- An expansion follows the order of the list, and repeats a value that's listed twice. It simplifies nothing: `ann = bo` stays, since two names may stand for one element.
- `max_nesting` counts a term's levels apart from those of the formula around it.
- A `ParseError` counts lines by their line feeds. A carriage return alone ends a comment, but counts as one more column.
- To the rewrites, `=` is a predicate like any other, and they check neither the sorts nor the number of a predicate's arguments.
- `expand_listed` renames a variable that it keeps only if a listed value has its name, and each copy of that quantifier gets its own row in the table.
- For a script, a rule uses a name only as a predicate, a function or a constant, and not as a variable or a sort. Rows and declarations for any other name are ignored even if they disagree or repeat a witness, but a value in two lists is always refused.
- A declaration may be repeated, or say what a row or a list says. If they disagree, the refusal has no rule's number. A witness's row may never repeat a list, even with the same sort, and that refusal has no rule's number either.
- In a script `=` has only its own declaration. Rules are refused if they use it with other than two terms or as a term, or use it beside a declaration, a row or a listed value of that name, even a declaration of two terms of one sort.
- A label keeps its spelling beside a sort or a variable of the same name, or a row or a declaration that no rule uses.
- A refusal's text has the label just as I gave it, with nothing escaped.
- Quantifiers touch, and so share a script's list, even across an `and` or `or` of one part.
- The demo's script has the Skolem form's rows and no lists, and isn't indented.
