# paygap

An exact rank test of pay within each job and location. SPEC.md describes it.
