# facies

A Stet package that builds embedded Markov transition matrices from logged facies successions.
