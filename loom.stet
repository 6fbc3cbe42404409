// Weaves sequences of different lengths into full vector batches.

pub module
