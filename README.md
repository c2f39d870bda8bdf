# Midcycle Subscription Changes

A subscription billing service on Postgres. SPEC.md describes it, and NOTES.md has its rules.
