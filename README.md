# rrr

A read-only, compressed bit vector with rank and select. SPEC.md describes it.
