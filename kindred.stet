// Builds a profile hidden Markov model from aligned examples of a family of sequences, and finds
// new members of that family in longer sequences.

pub module
