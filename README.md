# Skating the Buckled Plaza

A skateboarding game for the terminal. SPEC.md describes it.
