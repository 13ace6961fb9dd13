# spans
Pairs start and stop events by key into spans. SPEC.md has the brief, and NOTES.md the rules.
