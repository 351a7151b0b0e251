# The Island Clockmakers

A timekeeping game, served over HTTP. SPEC.md describes it, and NOTES.md lists its rules.
