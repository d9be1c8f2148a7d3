// Encodes a hierarchy of categories into words, so that asking whether one is a kind of another
// takes a mask and a comparison.

pub module
