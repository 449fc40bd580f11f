# Where the Messages Went Missing

A collector of per-stage message tallies that finds where a delivery pipeline loses or duplicates
traffic. SPEC.md has the brief, and NOTES.md the rules.
