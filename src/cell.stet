// What is known about one cell, and how far it is from being restored.
import time { Date }
import server/store
import ./plan { CellPlan }
import ./planting { Finding, Planting }
import ./terms { Terms }
import ./units { Depth, Height, Metres }

pub type Permit = not_approved | digging | finished(at: Moment)

// What a survey found in a cell. The height is of the surface, with any topsoil on. Topsoil that
// wasn't measured counts as 0, which is how an earlier release stored it.
pub data Reading { height: Height, topsoil: Depth? }

// Only verified surveys change a cell. The heights start at the original, and a survey that leaves
// the cell out doesn't change them, so it can't hide what an earlier one found.
pub data Cell {
  plan: CellPlan,
  height: Height,
  lowest: Height,
  highest: Height,
  topsoil: Depth = 0,
  surveyed_at: Moment? = none,  // none unless the latest survey measured it
  is_steep: Bool = false,
  permit: Permit = :not_approved,
  planting: Planting = :unplanted,
  // A finished cell's level, before that's capped at its target's subsoil. It's none until the cell
  // is measured after the finish. Each such reading may raise it, and a new target may lower it.
  uncapped_level: Height? = none,
  // When its floor was raised while it could be dug, until a later survey has measured it.
  floor_raised_at: Moment? = none,
} where lowest <= height <= highest

pub Cell is store.Row { uncapped_level as "highest_since_finish" }

pub fn Cell.new(plan: CellPlan) -> Cell {
  Cell { plan, height: plan.original, lowest: plan.original, highest: plan.original }
}

pub table Stage | is_open: Bool {
  untouched     | false
  digging       | true
  unsurveyed    | true
  earthworks    | true
  aftercare     | true
  restored      | false
}

claim every stage: Stage { stage.is_open == (stage is not :untouched | :restored) }

pub fn Cell.stage(self, terms: Terms) -> Stage {
  // Ground is restored when, and only when, all of this has been seen.
  claim (result == :restored)
    == (not @is_untouched(terms)
      and @surveyed_at is some(surveyed)
      and @permit is not :digging
      and (if @permit is :finished(finished) { surveyed > finished })
      and @height >= @plan.floor
      and @plan.target - terms.tolerance_m <= @height <= @plan.target + terms.tolerance_m
      and @topsoil >= terms.topsoil_m
      and not @is_steep
      and @planting.seasons() >= terms.planting_seasons)

  // These stages decide whether a cell is priced at nothing, or at its worst.
  claim (result == :untouched)
    == (@permit is :not_approved
      and @lowest >= @plan.floor
      and (@height - @plan.original).abs() <= terms.tolerance_m
      and @plan.original - @lowest <= terms.tolerance_m + terms.topsoil_m
      and (if @plan.phase == 0 {
        @lowest >= @plan.original - terms.tolerance_m
          and @highest <= @plan.original + terms.tolerance_m
      }))

  claim (result == :digging) == (@permit is :digging)
  claim if result is not :untouched | :digging {
    (result == :unsurveyed)
      == not (@surveyed_at is some(surveyed)
        and (if @permit is :finished(finished) { surveyed > finished }))
  }

  // Planting can pass only in aftercare, or once it's restored.
  claim if result is :earthworks | :aftercare | :restored {
    (result != :earthworks)
      == (@height >= @plan.floor
        and @plan.target - terms.tolerance_m <= @height <= @plan.target + terms.tolerance_m
        and @topsoil >= terms.topsoil_m
        and not @is_steep)
  }

  if @is_untouched(terms) { return :untouched }
  if @permit is :digging { return :digging }
  if not @has_current_survey() { return :unsurveyed }
  if not @has_finished_earthworks(terms) { return :earthworks }
  if @planting.seasons() < terms.planting_seasons { :aftercare } else { :restored }
}

// Ground that's still to be approved can't be taken to its target, so it may be put back as it was,
// unless it was dug through its topsoil. Phase 0 is at its target then, and can be restored.
pub fn Cell.is_untouched(self, terms: Terms) -> Bool {
  if @permit is not :not_approved or @lowest < @plan.floor { return false }
  (low, high) = (@plan.original - terms.tolerance_m, @plan.original + terms.tolerance_m)
  if @plan.phase == 0 { return low <= @lowest and @highest <= high }
  low <= @height <= high and @lowest >= low - terms.topsoil_m
}

// A survey from before the digging stopped doesn't say how the ground was left.
fn Cell.has_current_survey(self) -> Bool {
  surveyed = @surveyed_at else return false
  if @permit is :finished(finished) { surveyed > finished } else { true }
}

fn Cell.has_finished_earthworks(self, terms: Terms) -> Bool {
  @height >= @plan.floor
    and (@height - @plan.target).abs() <= terms.tolerance_m
    and @topsoil >= terms.topsoil_m
    and not @is_steep
}

// The floor has no tolerance.
pub fn Cell.depth_below_floor(self) -> Metres { max(@plan.floor - @height, 0) }

// The height below which digging isn't approved. There's none while the cell may be dug.
fn Cell.level(self, terms: Terms) -> Metres? {
  match @permit {
    :not_approved => @plan.original
    :digging => none
    :finished(_) => @finished_level(terms)
  }
}

// Earthworks may cut a finished cell down to its target's subsoil, but any that's lower can only be
// raised.
fn Cell.finished_level(self, terms: Terms) -> Metres? {
  min(try @uncapped_level, @plan.target_subsoil(terms))
}

// Counts the cell's height towards its level, if that was measured after its phase finished.
pub fn Cell.raise_uncapped_level(edit self) {
  if @permit is :finished(_) and @has_current_survey() {
    @uncapped_level = max(@uncapped_level else @height, @height)
  }
}

// How deep the cell is dug without approval.
pub fn Cell.unapproved_depth(self, terms: Terms) -> Metres {
  level = @level(terms) else return 0
  depth = level - @height
  if depth > terms.tolerance_m { depth } else { 0 }
}

// Whether its phase is being dug, or is still to be approved.
pub fn Cell.is_in_unfinished_phase(self) -> Bool {
  @plan.phase != 0 and @permit is not :finished(_)
}

pub fn Cell.approved(self) -> Cell { Cell { ..self, permit: :digging, planting: :unplanted } }

// Whether the floor can't be moved to this height. That would excuse digging too deep, or make it
// an offence afterwards.
pub fn Cell.refuses_floor(self, floor: Height) -> Bool {
  floor != @plan.floor and (@permit is :finished(_) or @lowest < max(@plan.floor, floor))
}

// The cell under an amended plan, before its slopes are judged.
pub fn Cell.amended(self, plan: CellPlan, terms: Terms, now: Moment) -> Cell {
  var cell = Cell { ..self, plan }
  if @permit is :digging and plan.floor > @plan.floor { cell.floor_raised_at = now }
  if plan.target != @plan.target {
    if (@height - plan.target).abs() > terms.tolerance_m { cell.planting = :unplanted }

    // Heights above the old level are forgotten, or a higher target would raise the level to them.
    if @finished_level(terms) is some(level) { cell.uncapped_level = level }
  }

  cell
}

// The cell with a survey's reading, or none if it was left out, before its slopes are judged.
pub fn Cell.with_reading(self, reading: Reading?, at: Moment) -> Cell {
  found = reading else return Cell { ..self, surveyed_at: none }
  var cell = Cell {
    ..self,
    height: found.height,
    lowest: min(@lowest, found.height),
    highest: max(@highest, found.height),
    topsoil: found.topsoil else 0,
    surveyed_at: at,
  }

  cell.raise_uncapped_level()
  if @floor_raised_at is some(raised) and at > raised { cell.floor_raised_at = none }
  cell
}

// Unfinished earthworks will destroy whatever was growing, so a survey that finds them, once its
// slopes are judged, starts the seasons again.
pub fn Cell.drop_doomed_planting(edit self, terms: Terms) {
  if @surveyed_at is not none and not @has_finished_earthworks(terms) { @planting = :unplanted }
}

// All that a survey does to one cell, given how it judges that cell's slopes.
pub spec fn Cell.after_survey(
  self,
  terms: Terms,
  reading: Reading?,
  is_steep: Bool,
  at: Moment,
) -> Cell {
  // Harm: a cell that's left out isn't restored.
  claim if reading is none { result.stage(terms) != :restored }

  var cell = Cell { ..@with_reading(reading, at), is_steep }
  cell.drop_doomed_planting(terms)
  cell
}

// Once a finished cell has been seen, all digging below both that height and its target's subsoil
// is found. A survey in between can't excuse it, by finding part of it or by leaving the cell out.
pub proof fn digging_again_is_found(
  cell: Cell,
  terms: Terms,
  first: Reading,
  between: Reading?,
  last: Reading,
  times: [Moment; 3],
  steep: [Bool; 3],
) {
  require cell.permit is :finished(finished) and finished < times[0] < times[1] < times[2]
  claim {
    depth = min(first.height, cell.plan.target - terms.topsoil_m) - last.height
    dug = cell
      .after_survey(terms, first, steep[0], times[0])
      .after_survey(terms, between, steep[1], times[1])
      .after_survey(terms, last, steep[2], times[2])
    depth <= terms.tolerance_m or dug.unapproved_depth(terms) >= depth
  }
}

// A heap of any height, or a reading that's no deeper than the topsoil, leaves no work behind on
// ground that's still to be approved. So neither can stand in the way of an approval for good.
pub proof fn passing_disturbance_is_forgiven(
  cell: Cell,
  terms: Terms,
  disturbed: Reading,
  cleared: Reading,
  times: [Moment; 2],
  steep: [Bool; 2],
) {
  require cell.plan.phase != 0 and cell.stage(terms) == :untouched
  require disturbed.height >= cell.plan.original - terms.tolerance_m - terms.topsoil_m
  require (cleared.height - cell.plan.original).abs() <= terms.tolerance_m
  require min(disturbed.height, cleared.height) >= cell.plan.floor
  claim cell
      .after_survey(terms, disturbed, steep[0], times[0])
      .after_survey(terms, cleared, steep[1], times[1])
      .stage(terms)
    == :untouched
}

// The cell after an inspection, which has no finding if it left the cell out.
pub fn Cell.inspected(self, terms: Terms, finding: Finding?, today: Date) -> Cell {
  planting = match finding {
    none => @planting
    some(:passed) => @planting.after_pass(today, terms.planting_seasons)
    some(:failed) => :unplanted
  }

  Cell { ..self, planting }
}

// Whether counting its topsoil as 0 could cost a season. A cell in aftercare may gain its first
// while the survey waits for review.
pub fn Cell.needs_topsoil_measured(self, terms: Terms) -> Bool {
  terms.topsoil_m > 0 and (@planting.seasons() > 0 or @stage(terms) == :aftercare)
}

pub fn Cell.is_ready_for_planting(self, terms: Terms) -> Bool {
  @stage(terms) is :aftercare | :restored
}
