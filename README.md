# Lost on the Spiral

A number detective puzzle for the terminal. SPEC.md describes it.
