// What people sign. Records are only ever added.
import json { Json }
import ./survey { Figures, Survey }

pub data Signature { member_id: Text, name: Text, at: Moment }
pub Signature is Json

pub data Submission { survey: Survey, figures: Figures, signed: Signature }
