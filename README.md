# Family Plan Quota Trees

An HTTP service on Postgres that charges data usage through a family plan's nested pools. SPEC.md
describes it.
