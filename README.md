# leaky

Evaluates the Hantush leaky well function W(u, r/B). SPEC.md describes it.
