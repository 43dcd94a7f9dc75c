// Carries a capture on from the samples that it remembers.

part of smooth

// Returns at how many places this function remembers a sample. That's 0 unless it's a capture.
pub fn Function.sample_count(self) -> Size { @memory?.place_count() else 0 }

// Says whether this is a capture that stopped for lack of budget. If an unresolved one didn't, more
// calls won't help it.
pub fn Function.ran_out_of_budget(self) -> Bool { @memory?.ran_out_of_budget else false }
