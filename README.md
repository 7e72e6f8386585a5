# dubins
Shortest routes for things that can't pivot on the spot. SPEC.md describes the package.
