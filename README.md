# Filling the Cricket Break

An ad selection server, which speaks lines of text over TCP. SPEC.md says what it's for.
