# Shared Mutant Triage Desk

An HTTP service on Postgres, where a team decides which surviving mutants matter. See SPEC.md.
