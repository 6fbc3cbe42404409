# loom

Weaves sequences of different lengths into full vector batches. SPEC.md says what it has to do.
