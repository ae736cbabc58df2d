# pirwa

A store for a Quechua dictionary whose editors share their unfinished entries. SPEC.md describes it.
