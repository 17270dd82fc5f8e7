# lockstep
A garbage collector whose weak references and cleanup notices behave identically on every player's machine, even when their heaps fill and collect at different times. SPEC.md describes it, and NOTES.md has its rules.
