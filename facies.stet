// Builds embedded Markov transition matrices from logged facies successions.

pub module

import ./logs

pub type Depth = logs.Depth
pub type Bed = logs.Bed
pub type Well = logs.Well
pub type Meaning = logs.Meaning
pub type BadLog = logs.BadLog
pub type Reason = logs.Reason
