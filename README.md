# seamless
Heals a masked flaw in a sixteen-bit picture, for a retouching program in C++. SPEC.md describes it.
