# Which uploads will return

A TCP server that holds unfinished video uploads. SPEC.md says what it's for.
