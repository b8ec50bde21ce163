// How far a movement has got.

must not panic

pub type SkipReason =
  // The actors skipped it, and also a later movement of the same machine.
  | superseded
  // The actors skipped it, and no scene uses the machine before it's next moved.
  | not_needed
  // The actors skipped it, and the machine is at its target or on its way there.
  | already_in_place
  // The stage manager cut it.
  | cut
  // The show ended before it could go.
  | show_ended
  // The stage manager asked for a new take.
  | new_take

pub type Status =
  // Its operator hasn't been warned yet.
  | waiting
  // Its operator has been warned, and hasn't answered.
  | standing_by
  // Its operator has answered.
  | ready
  // It has had its go.
  | running
  // It was stopped on its way, and its operator has to answer again.
  | stopped
  // It was stopped on its way, and its operator has answered again.
  | ready_to_resume
  // It has had its go, and its machine has come to rest at the target.
  | done
  // It has had its go, and was cut after it was stopped.
  | abandoned
  // It won't have a go in this take.
  | skipped(SkipReason)

// Whether the movement has neither had its go nor been skipped.
pub fn Status.is_pending(self) -> Bool { self is :waiting | :standing_by | :ready }

// Whether the movement has had its go, and its machine hasn't arrived.
pub fn Status.is_under_way(self) -> Bool { self is :running | :stopped | :ready_to_resume }

// Whether the movement is out of the way for the rest of this take.
pub fn Status.is_over(self) -> Bool { self is :done | :abandoned | :skipped(_) }
