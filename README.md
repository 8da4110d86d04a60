# Last Sleds Before the Thaw

A hauling race over melting roads, for the terminal. SPEC.md has the brief.
