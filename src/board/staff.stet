// The people who use the board.
import json { Json }

pub type Job = technologist | radiologist | physicist | service_manager
pub Job is Json

// A person's name and job never change, so the two reviews of a change are always by two people,
// and neither of them proposed it.
pub data Person { name: Text, job: Job }

// Who did something, and when.
pub data Signature { by: Text, job: Job, at: Moment }

pub fn Person.sign(self, now: Moment) -> Signature { Signature { by: @name, job: @job, at: now } }
