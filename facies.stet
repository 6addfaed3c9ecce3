// Builds embedded Markov transition matrices from logged facies successions.

pub module
