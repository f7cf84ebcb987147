// Encodes an array of integers so that any prefix of the bytes approximates it.

pub module
