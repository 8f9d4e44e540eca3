# A Round for Three Tunnels

A verse toy for the terminal. SPEC.md describes it.
