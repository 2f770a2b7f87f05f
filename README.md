# The Day the Ants Fly

A terminal game of timing and loose promises among five ant colonies. SPEC.md describes it.
