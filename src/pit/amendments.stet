// Putting an amended plan in force, or previewing one.
part of pit

// Whether the layout differs from the pit's plan only in what an amendment may change.
fn Pit.is_amendable_to(self, layout: Layout) -> Bool {
  layout.shape == @shape
    and layout.terms == Terms {
      ..@terms,
      rates: layout.terms.rates,
      max_open_area_m2: layout.terms.max_open_area_m2,
    }
    and every at, cell in @cells { layout.cells[at].original == cell.plan.original }
}

// Whether the layout is the pit's plan, but for its rates.
fn Pit.only_rates_differ(self, layout: Layout) -> Bool {
  layout.terms.max_open_area_m2 == @terms.max_open_area_m2
    and every at, cell in @cells { layout.cells[at] == cell.plan }
}

// The claims use this in place of the function above, so that they'd notice a slip in it.
spec fn Pit.spec_only_rates_differ(self, layout: Layout) -> Bool {
  @terms.max_open_area_m2 == layout.terms.max_open_area_m2
    and every at, cell in @cells { layout.cells.get(at) == cell.plan }
}

fn Pit.has_approved(self, phase: Phase) -> Bool { 1 <= phase <= @phases_approved }

// The pit as it would be under an amended plan, whatever its surveys, its area and its deposit
// allow. Fails if the plan would rewrite what has been approved or dug.
fn Pit.with_plan(self, layout: Layout, now: Moment) -> Pit {
  require @is_amendable_to(layout)
  claim succeeds == every at, was in @cells {
    plan = layout.cells[at]
    (plan.phase == was.plan.phase
        or not (1 <= plan.phase <= @phases_approved or 1 <= was.plan.phase <= @phases_approved))
      and (plan.floor == was.plan.floor
        or (was.permit is not :finished(_) and was.lowest >= max(was.plan.floor, plan.floor)))
  }

  claim if succeeds {
    identical(result, Pit { ..self, terms: layout.terms, cells: result.cells })
      and every at, cell in result.cells { cell.plan == layout.cells[at] }
  }

  // New rates alone change no cell. Anything else has the slopes judged again.
  claim if @spec_only_rates_differ(layout) {
    succeeds and result.cells == @cells
  } else if succeeds {
    every at, cell in result.cells {
      cell.is_steep == counts_as_steep(at, result.cells, @shape, layout.terms)
    }
  }

  // It allows no digging, and moves no floor so as to excuse any or make any an offence.
  claim if succeeds {
    every at, was in @cells {
      cell = result.cells[at]
      cell.permit == was.permit
        and (cell.height, cell.lowest, cell.highest) == (was.height, was.lowest, was.highest)
        and (cell.topsoil, cell.surveyed_at) == (was.topsoil, was.surveyed_at)
        and max(cell.plan.floor - cell.height, 0) == max(was.plan.floor - was.height, 0)
        and max(cell.plan.floor - cell.lowest, 0) == max(was.plan.floor - was.lowest, 0)
    }
  }

  // A level drops to the new target's subsoil, and never rises.
  claim if succeeds {
    every at, was in @cells {
      subsoil = layout.cells[at].target - @terms.topsoil_m
      match (was.uncapped_level, result.cells[at].uncapped_level) {
        (some(earlier), some(later)) =>
          min(later, subsoil) == min(min(earlier, was.plan.target - @terms.topsoil_m), subsoil)
        (earlier, later) => earlier == later
      }
    }
  }

  claim if succeeds {
    every at, was in @cells {
      cell = result.cells[at]
      is_floor_raised = was.permit is :digging and cell.plan.floor > was.plan.floor
      loses_seasons = cell.plan.target != was.plan.target
        and (was.height - cell.plan.target).abs() > @terms.tolerance_m
      cell.floor_raised_at == (if is_floor_raised { some(now) } else { was.floor_raised_at })
        and cell.planting == if loses_seasons { Planting.unplanted } else { was.planting }
    }
  }

  if @only_rates_differ(layout) { return Pit { ..self, terms: layout.terms } }
  for at, cell in @cells {
    (from, to) = (cell.plan.phase, layout.cells[at].phase)
    if from != to and (@has_approved(from) or @has_approved(to)) { fail Refusal.phase_approved }
  }

  for at, cell in @cells {
    if cell.refuses_floor(layout.cells[at].floor) { fail Refusal.floor_fixed }
  }

  ground = List.filled_by(@cells.size, at => @cells[at].amended(layout.cells[at], @terms, now))
  Pit { ..self, terms: layout.terms, cells: slopes.judged(ground, @shape, layout.terms) }
}

// Fails unless the pit may become `after` now. New rates are news, and are taken even if it's bad.
fn Pit.check_amendment(self, layout: Layout, after: Pit, now: Moment) {
  require layout.shape == @shape
  claim succeeds
    == (@spec_only_rates_differ(layout)
      or (@has_clean_survey(now) and after.is_within_area() and after.is_covered()))

  if @only_rates_differ(layout) { return }
  _ = @evidence(now)
  if not after.is_within_area() { fail Refusal.too_much_open_ground }
  if not after.is_covered() { fail Refusal.deposit_short }
}

// How an amendment leaves the pit.
pub data Outcome {
  open_area_m2: Int,
  remaining_cost: Money,
  replant_cells: List<Position>,  // those that lost their seasons
}

pub Outcome is Json

fn Pit.outcome_of(self, after: Pit) -> Outcome {
  Outcome {
    open_area_m2: after.open_area(),
    remaining_cost: after.remaining_cost(),
    replant_cells: @shape.positions_where(at => {
      after.cells[at].planting.seasons() < @cells[at].planting.seasons()
    }),
  }
}

// The pit accepts the plan just when README.md says so, and then becomes what `with_plan` gives.
spec fn Pit.amends_as_documented(
  self,
  layout: Layout,
  now: Moment,
  is_accepted: Bool,
  after: Pit,
) -> Bool {
  opaque  // to keep its detail out of the proofs of the store's rules, which are the slowest
  if @with_plan(layout, now) returns amended {
    is_sound = @has_clean_survey(now) and amended.is_within_area() and amended.is_covered()
    is_accepted == (@spec_only_rates_differ(layout) or is_sound)
      and identical(after, if is_accepted { amended } else { self })
  } else {
    not is_accepted and identical(after, self)
  }
}

// Puts an amended plan in force. The layout comes from `FlatPlan.amended`.
pub fn Pit.amend(edit self, layout: Layout, now: Moment) -> Outcome {
  claim (old self).amends_as_documented(layout, now, succeeds, self)

  // Step: the proofs of the store's rules need this.
  claim if succeeds {
    @shape == (old self).shape and audit.follows_amendment(old self, self, now)
  }

  after = @with_plan(layout, now)
  @check_amendment(layout, after, now)
  outcome = @outcome_of(after)
  self = after
  outcome
}

// What an amendment would mean, and why the surveys, the area or the deposit would stop it now.
pub data Preview { outcome: Outcome, refusal: Refusal? }

pub fn Pit.preview(self, layout: Layout, now: Moment) -> Preview {
  after = @with_plan(layout, now)
  var refusal: Refusal? = none
  @check_amendment(layout, after, now) catch reason { refusal = reason }
  Preview { outcome: @outcome_of(after), refusal }
}
