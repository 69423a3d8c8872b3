# kindred
A Stet package that builds a profile hidden Markov model from aligned examples, and finds new members of their family in longer sequences.
