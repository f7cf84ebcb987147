# sharpen
Encodes an array of integers from its most significant bits downward, so that any prefix of the
bytes gives an approximation with a guaranteed error bound.
