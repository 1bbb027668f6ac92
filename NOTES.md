# Notes

## Open questions about the spec
- **Is an expansion "equivalent"?** Only where the listed values are all that there are. Elsewhere it doesn't even keep satisfiability. The spec names two guarantees, and either would overstate this one, so an expansion states a third: `equivalent_over_listed_values`.
- **May a list of values be empty?** The spec promises nothing about moving quantifiers over an empty domain. Expanding over one has an exact answer, and a database may well have no orders, so it's allowed: a for-all becomes `true` and a there-exists `false`.
- **What's a free variable?** There are none. A name that no quantifier binds is a constant, so a witness never takes it as an argument. A caller who means "for all" has to say so.

## Rules that must always hold
1. Moving a quantifier, outward or inward, never changes whether my formula is true, as long as no domain is empty.
2. No quantifier ever captures a name that it didn't bind before, be it a variable, a constant or a listed value.
3. A name that's introduced is new: it isn't in my formulas, my values or my reserved names, and it's introduced once. The table lists every one.
4. A witness takes only for-all variables that enclose it, and my formula can be satisfied exactly when its Skolem form can.
5. An expansion is true exactly when my formula is, if the listed values are all that there are.
6. A result never says that it's equivalent when it isn't.
7. The job is finished: no quantifier is left behind the prefix, none could go further in, no there-exists is left beside the witnesses, and none is left over a listed sort.
