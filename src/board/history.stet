// The record of who did what to a change.
import json { Json }
import ./change { Status }
import ./derivation { Decision }
import ./staff { Signature }
import ./values { Name, Reason, Settings }

// `revision` and `status` are the change's, just after the act.
pub data Event is Json { act: Act, signed: Signature, revision: Int, status: Status }

pub type Act =
  | proposed
  | ruled(Ruled)
  | approved
  | reported(Reported)
  | rejected(Ended)
  | withdrawn(Ended)
  | limits_changed(LimitsChanged)
  | formula_changed

pub Act is Json { tag = :member("kind") }

pub data Ruled is Json { scanner: Name, setting: Name, decision: Decision, reason: Reason }
pub data LimitsChanged is Json { scanner: Name }
pub data Ended is Json { reason: Reason }

// A scanner runs at most the master's 100 settings and 100 of its own.
pub type Entered = Settings where it.size <= 200
pub data Reported is Json { scanner: Name, settings: Entered }
