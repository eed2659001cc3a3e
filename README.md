# Splitting and Combining Orders

An HTTP service on Postgres that divides or combines unshipped orders. SPEC.md describes it, and
NOTES.md has its rules.
