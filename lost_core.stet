// Whether lost core lies between two beds, and what an analysis does where it does.

// How one bed lies on another. This is a fact about the log, whichever analysis reads it.
pub type Contact = touching | across_gap

// What lost core does to the chain. The caller chooses this, by which analysis it calls.
pub type Gaps = broken | bridged

// How many of these changes of facies an analysis should count, if they all have this contact.
pub spec fn Gaps.counted(self, contact: Contact, changes: Int) -> Int {
  if self is :bridged or contact is :touching { changes } else { 0 }
}
