// Arithmetic on the packed decimal fields of a batch of records, for programs in C.
