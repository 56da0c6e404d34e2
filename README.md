# Annealer

A TCP line server for a glass studio's shared annealing oven. SPEC.md says what it's for.
