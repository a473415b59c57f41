// Opening a pit that an earlier release stored.
part of pit

// A pit as it was stored before finished cells had a level, and a bank's top could be steep.
type PitV1 {
  name: Name,
  terms: Terms,
  shape: Shape,
  cells: List<Cell>,
  pending_survey: Survey? = none,
  verified_survey: VerifiedSurvey? = none,
  deposit: Deposit = Deposit {},
  phases_approved: Int = 0,
}
  claim @cells.size == @shape.size()
  claim every cell in @cells { cell.plan.has_room_for_topsoil(@terms) }
  claim @phases_approved >= 0
  claim every cell in @cells {
    (cell.permit is not :not_approved) == (1 <= cell.plan.phase <= @phases_approved)
  }
  claim every cell in @cells {
    cell.surveyed_at is none or cell.surveyed_at == @verified_survey?.measured_at
  }

pub PitV1 is store.Row

// Its latest verified survey is judged again, for the levels and for the tops of banks.
fn upgraded(stored: PitV1) -> Pit {
  claim every at in 0..result.cells.size {
    result.cells[at].is_steep == counts_as_steep(at, result.cells, result.shape, result.terms)
  }

  var cells = slopes.judged(stored.cells, stored.shape, stored.terms)
  for edit cell in cells { cell.raise_uncapped_level() }

  Pit {
    name: stored.name,
    terms: stored.terms,
    shape: stored.shape,
    cells,
    pending_survey: stored.pending_survey,
    verified_survey: stored.verified_survey,
    deposit: stored.deposit,
    phases_approved: stored.phases_approved,
  }
}
