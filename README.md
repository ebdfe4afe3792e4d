# packed
A library that C programs call to add, multiply, divide and rescale the packed decimal fields in a batch of records.
