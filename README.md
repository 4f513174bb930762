# Lanterns After Curfew

An HTTP service that referees a slow hidden-role game for a forum. SPEC.md describes it.
