// The reasons why a pit can't take a step. A client gets one as a 409, with its name as the code.
import error

pub table Refusal       | message: Literal {
  survey_pending        | "a survey is waiting for the surveyor"
  survey_in_future      | "a survey can't be measured in the future"
  survey_out_of_order   | "a survey has to be measured after the last verified one"
  topsoil_missing       | "a cell in aftercare, or with seasons, needs its topsoil measured too"
  already_reviewed      | "that survey has been reviewed already"
  clock_behind          | "the server's clock is earlier than a survey that the pit already has"
  duplicate_payment     | "that payment is recorded already"
  already_cancelled     | "that payment is cancelled already"
  deposit_too_large     | "the payments would add up to more than can be counted"
  survey_needed         | "a decision needs a verified survey that is recent enough"
  below_floor           | "ground is dug below the floor, and has to be filled first"
  dug_unapproved        | "ground is dug without approval, and has to be filled first"
  survey_incomplete     | "the latest verified survey leaves out ground whose phase isn't finished"
  not_next_phase        | "phases are approved once each, and in order"
  too_much_open_ground  | "that would leave more ground open than is permitted"
  deposit_short         | "the deposit that is kept wouldn't cover the remaining work"
  not_being_dug         | "that phase isn't being dug"
  earthworks_unfinished | "planting passes only where a verified survey shows finished earthworks"
  phase_approved        | "a cell can't leave or join a phase that has been approved"
  floor_fixed           | "a floor can't move if its cell is finished, or was seen below either one"
}

pub fn Refusal.to_error(self) -> error.Error { error.conflict("{@message}", code: "{self}") }
