# Continuous inspection

An HTTP service that runs continuous sampling plans for factories' production lines. SPEC.md
describes it, and NOTES.md has its rules.
