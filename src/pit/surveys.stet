// Submitting a survey, and verifying or rejecting it.
part of pit

// Wherever the waiting survey has a height but not the topsoil that the plan asks for, the cell has
// no season, and can't gain one before the review. A pit starts with no survey waiting.
spec fn Pit.are_seasons_safe(self) -> Bool {
  opaque  // to keep its detail out of the proofs of the store's rules, which are the slowest
  survey = @pending_survey else return true
  @terms.topsoil_m == 0 or every at, cell in @cells {
    if survey.readings.get(at) is some(some(found)) and found.topsoil is none {
      cell.planting.seasons() <= 0 and cell.stage(@terms) != :aftercare
    }
  }
}

// Holds a survey for the surveyor, and returns its figures. Only one waits at a time, so nothing
// can change those figures before they're verified.
pub fn Pit.submit_survey(edit self, survey: Survey, now: Moment) -> Figures {
  require survey.readings.size == @cells.size
  claim identical(self, Pit { ..old self, pending_survey: @pending_survey })
  claim @pending_survey == if succeeds { some(survey) } else { old @pending_survey }
  claim succeeds
    == (old @pending_survey is none
      and survey.measured_at <= now
      and (if @verified_survey is some(last) { survey.measured_at > last.measured_at })
      and Pit { ..old self, pending_survey: survey }.are_seasons_safe())

  // The figures that the surveyor sees are those of the cells that a verification would save.
  claim if succeeds {
    result == figures_of(survey.applied_to(@cells, @shape, @terms), @shape, @terms)
  }

  if @pending_survey is not none { fail Refusal.survey_pending }
  if survey.measured_at > now { fail Refusal.survey_in_future }
  if @verified_survey is some(last) and survey.measured_at <= last.measured_at {
    fail Refusal.survey_out_of_order
  }

  for at, cell in @cells {
    is_unmeasured = survey.readings[at] is some(found) and found.topsoil is none
    if is_unmeasured and cell.needs_topsoil_measured(@terms) { fail Refusal.topsoil_missing }
  }

  @pending_survey = survey
  figures_of(survey.applied_to(@cells, @shape, @terms), @shape, @terms)
}

pub fn Pit.verify_survey(edit self, number: Int) {
  claim @pending_survey is none
  claim (old @pending_survey) is some(survey)
    and @verified_survey == VerifiedSurvey { number, measured_at: survey.measured_at }
    and @cells == survey.applied_to(old @cells, @shape, @terms)

  // Harm: no cell that the survey left out is restored, whatever it was before.
  claim if (old @pending_survey) is some(survey) {
    every at in 0..@cells.size {
      if survey.readings.get(at) is not some(some(_)) { @cells[at].stage(@terms) != :restored }
    }
  }

  // Harm: nor is one at the foot of a slope that's too steep, whether or not its top was measured.
  claim every at in 0..@cells.size {
    if is_at_foot_of_slope(at, @cells, @shape, @terms) { @cells[at].stage(@terms) != :restored }
  }

  // Harm: nor is one at the top of such a slope, if the ground at its foot is untouched.
  claim every at in 0..@cells.size {
    if is_above_untouched_ground(at, @cells, @shape, @terms) {
      @cells[at].stage(@terms) != :aftercare and @cells[at].stage(@terms) != :restored
    }
  }

  // Harm: the deposit then pays to regrade the top, unless nobody has touched that either.
  claim every at in 0..@cells.size {
    if is_above_untouched_ground(at, @cells, @shape, @terms) {
      @cells[at].stage(@terms) == :untouched or work.needs_of(@cells[at], @terms).regrading
    }
  }

  // Harm: a cell loses seasons only to something that was measured.
  claim if (old self).are_seasons_safe() and (old @pending_survey) is some(survey) {
    every at, was in old @cells {
      cell = @cells[at]
      if was.planting.seasons() > 0 and cell.planting != was.planting {
        survey.readings.get(at) is some(some(found))
          and (found.height < cell.plan.floor
            or (found.height - cell.plan.target).abs() > @terms.tolerance_m
            or cell.is_steep
            or (found.topsoil is some(depth) and depth < @terms.topsoil_m))
      }
    }
  }

  // Step: the proofs of the store's rules need this.
  claim audit.follows_review(old self, self, number, :verified)

  survey = @pending_survey.take() else panic("a survey without a review is pending")
  @cells = survey.applied_to(@cells, @shape, @terms)
  @verified_survey = VerifiedSurvey { number, measured_at: survey.measured_at }
}

pub fn Pit.reject_survey(edit self) {
  require @pending_survey is not none
  claim identical(self, Pit { ..old self, pending_survey: none })

  @pending_survey = none
}
