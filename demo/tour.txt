forall o: Order. exists a: Person. not large(o) or approves(a, o)
forall o: Order. not large(o) or approves(sk_a(o), o) is equisatisfiable
sk_a picks a Person
(set-logic ALL)
(declare-sort $Order 0)
(declare-sort $Person 0)
(declare-fun $approves ($Person $Order) Bool)
(declare-fun $large ($Order) Bool)
(declare-fun $sk_a ($Order) $Person)
(assert (forall ((?o $Order)) (or (not ($large ?o)) ($approves ($sk_a ?o) ?o))))
(check-sat)
(set-option :produce-unsat-cores true)
(set-logic ALL)
(declare-fun $open () Bool)
(declare-fun $paid () Bool)
(assert $open)
(assert (! (=> $open $paid) :named $must_pay))
(assert (! (not $paid) :named $in%20debt))
(check-sat)
(get-unsat-core)
approves needs two different declarations: it's a predicate of (Person, Order), but rule 2 uses it as a predicate of (Order, Person)
large(o1) -> approves(ann, o1) or approves(bo, o1)
the result would be larger than max_size, which is 7
