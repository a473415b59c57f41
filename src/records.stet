// What people sign. Records are only ever added.
import json { Json }
import ./deposit { Amount }
import ./pit { Outcome, Ruling }
import ./plan { FlatPlan }
import ./planting { Finding }
import ./survey { Figures, Survey }

pub data Signature { member_id: Text, name: Text, at: Moment }
pub Signature is Json

pub data Submission { survey: Survey, figures: Figures, signed: Signature }

pub type Note = Text where it.char_count() <= 2_000

pub type Verdict = verified | rejected
pub Verdict is Json

// It has the same number as the survey that it's about.
pub data Review { verdict: Verdict, note: Note, signed: Signature }
pub Review is Json

// The bank's or the bond's own name for a payment.
pub type Reference = Text where 1 <= it.char_count() <= 200

pub data Payment { amount: Amount, reference: Reference, signed: Signature }
pub Payment is Json

pub data Decision { ruling: Ruling, note: Note, signed: Signature }

pub type Reason = Text where 1 <= it.char_count() <= 2_000

// It has the same number as the payment that it cancels.
pub data Cancellation { reason: Reason, signed: Signature }
pub Cancellation is Json

// It keeps the plan that was in force until then, since the pit has only its latest.
pub data Amendment { replaced: FlatPlan, outcome: Outcome, reason: Reason, signed: Signature }

// It has a finding, or none, for each of the site's cells.
pub data Inspection { findings: List<Finding?>, note: Note, signed: Signature }
