# Shared hangar access tasks

An HTTP service on Postgres that merges the panel openings shared by maintenance jobs. SPEC.md describes it.
