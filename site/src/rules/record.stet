// A line of a fiber's record: what one cut was for, and how much it took.
import json { Json }
import ./faults { Fault }
import ./questions { Question }

pub type Outcome = failed | worked

// `earlier` stands for all that was cut before the page kept a record. A retry has the suspects
// that were standing at the key's end.
pub type Purpose = earlier | test(Question) | retry(suspects: List<Fault>, outcome: Outcome)

pub data Cut { purpose: Purpose, length: Int where it >= 1 }

pub Outcome is Json
pub Purpose is Json
pub Cut is Json
