// The record of who did what to a change.
import json { Json }
import ./change { Status }
import ./derivation { Decision }
import ./staff { Signature }
import ./values { Name, Reason }

// `revision` and `status` are the change's, just after the act.
pub data Event is Json { act: Act, signed: Signature, revision: Int, status: Status }

pub type Act = proposed | ruled(Ruled) | approved
pub Act is Json { tag = :member("kind") }

pub data Ruled is Json { scanner: Name, setting: Name, decision: Decision, reason: Reason }
