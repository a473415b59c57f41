// The operator submits surveys, and the surveyor verifies or rejects them.
import error
import format
import json { Json }
import server/http { Created, Later, Reply, Request, Response, SignedIn }
import server/verbs { Verbs }
import ../access
import ../cell { Reading }
import ../grid { Grid, Shape }
import ../records { Note, Review, Signature, Submission, Verdict }
import ../refusal { Refusal }
import ../state { database }
import ../survey { Figures, Survey }
import ../units { Depth, Height }
import ./limits
import ./paging { Page, Wanted }

pub fn add_routes(edit router: http.Router<Text>) {
  router.read("GET /pits/:pit_id/surveys", list)
  router.with(limits.with_readings, group => group.write("POST /pits/:pit_id/surveys", submit))
  router.with(limits.whole_site, group => {
    group.write("POST /pits/:pit_id/surveys/:number/review", review_survey)
    group.read("GET /pits/:pit_id/surveys/:number", show)
    group.read("GET /pits/:pit_id/surveys/:number/readings", show_readings)
  })
}

// A null height is a cell that wasn't surveyed, and a null depth is topsoil that wasn't measured.
data Readings is Json { measured_at: Moment, heights_m: Grid<Height?>, topsoil_m: Grid<Depth?>? }

fn Readings.to_survey(self, shape: Shape) -> Survey {
  // Each cell has what was sent at its row and column, so a null never becomes a reading.
  claim if succeeds {
    result.readings.size == shape.size() and every at, reading in result.readings {
      (row, column) = shape.position(at)
      sent_topsoil = if @topsoil_m is some(depths) { depths[row][column] } else { none }
      reading?.height == @heights_m[row][column]
        and (if reading is some(found) { found.topsoil == sent_topsoil })
    }
  }

  // Nothing that was sent is dropped, and the date is the one that was sent, to the millisecond.
  claim if succeeds {
    shape.fits(@heights_m)
      and (if @topsoil_m is some(depths) { shape.fits(depths) })
      and result.measured_at.ms() == @measured_at.ms()
  }

  // No survey is kept with a date from before 1970.
  claim if succeeds { result.measured_at >= Moment.epoch() }

  if @measured_at < Moment.epoch() {
    fail error.with_field(error.bad_request("can't be before 1970"), "measured_at")
  }

  heights = shape.flatten("heights_m", @heights_m)
  depths = shape.flatten_optional("topsoil_m", @topsoil_m)
  if heights.all(height => height is none) {
    fail error.with_field(error.bad_request("at least one cell needs a height"), "heights_m")
  }

  var readings = List<Reading?>()
  for at, found in heights {
    if found is none and depths[at] is not none {
      fail error.with_field(error.bad_request("a cell with topsoil needs a height"), "topsoil_m")
    }

    readings.push(found.map(height => Reading { height, topsoil: depths[at] }))
  }

  // It's compared with the times of changes, which are in whole milliseconds.
  Survey { measured_at: Moment.from_ms(@measured_at.ms()), readings }
}

data Summary { number: Int, measured_at: Moment, submitted: Signature, review: Review? }
Summary is Json { writes_null = true }

data Report is Json { survey: format.Flat<Summary>, figures: Figures }

fn summary(number: Int, submission: Submission, review: Review?) -> Summary {
  Summary {
    number,
    measured_at: submission.survey.measured_at,
    submitted: submission.signed,
    review,
  }
}

fn report(number: Int, submission: Submission, review: Review?) -> Report {
  Report { survey: format.Flat(summary(number, submission, review)), figures: submission.figures }
}

fn submit(
  caller: SignedIn<Text>,
  request: Request,
  pit_id: Str,
  body: Later<Readings>,
) -> Response {
  // A pit's shape never changes, so the grids can be read before other writers are held up.
  shape = database.read(request, state => access.viewer_for(state, caller, pit_id).shape(state))
  survey = body.read().to_survey(shape)
  database.write(request, caller, (state, tx) => {
    viewer = access.writer_for(state, tx, pit_id, :operator)
    figures = viewer.change_pit(edit state, pit => pit.submit_survey(survey, tx.now))
    submission = Submission { survey, figures, signed: access.signature(tx) }
    number = viewer.add_record(edit state.submissions, submission)
    Created(report(number, submission, none)).respond()
  })
}

data NewReview is Json { verdict: Verdict, note: Note = "" }

fn review_survey(
  caller: SignedIn<Text>,
  request: Request,
  pit_id: Str,
  number: Int,
  new: NewReview,
) -> Response {
  database.write(request, caller, (state, tx) => {
    viewer = access.writer_for(state, tx, pit_id, :surveyor)
    if not viewer.has_record(state.submissions, number) { fail error.not_found() }
    if viewer.has_record(state.reviews, number) { fail Refusal.already_reviewed.to_error() }
    viewer.change_pit(edit state, pit => match new.verdict {
      :verified => pit.verify_survey(number)
      :rejected => pit.reject_survey()
    })

    review = Review { verdict: new.verdict, note: new.note, signed: access.signature(tx) }
    viewer.add_record_as(edit state.reviews, number, review)
    Created(review).respond()
  })
}

fn list(caller: SignedIn<Text>, request: Request, pit_id: Str, wanted: Wanted) -> Page<Summary> {
  database.read(request, state => {
    viewer = access.viewer_for(state, caller, pit_id)
    paging.page(viewer, state.submissions, wanted, (number, submission) => {
      summary(number, submission, viewer.record(state.reviews, number))
    })
  })
}

fn show(caller: SignedIn<Text>, request: Request, pit_id: Str, number: Int) -> Report {
  database.read(request, state => {
    viewer = access.viewer_for(state, caller, pit_id)
    submission = error.found(viewer.record(state.submissions, number))
    report(number, submission, viewer.record(state.reviews, number))
  })
}

fn show_readings(caller: SignedIn<Text>, request: Request, pit_id: Str, number: Int) -> Readings {
  database.read(request, state => {
    viewer = access.viewer_for(state, caller, pit_id)
    survey = error.found(viewer.record(state.submissions, number)).survey
    shape = viewer.shape(state)
    Readings {
      measured_at: survey.measured_at,
      heights_m: shape.to_grid(at => survey.readings[at]?.height),
      topsoil_m: shape.to_grid(at => survey.readings[at].map(found => found.topsoil else 0)),
    }
  })
}
