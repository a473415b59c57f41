// Takes a pit through long random histories beside a plain model, which is written from README.md
// in millimetres and cents, and calls none of the program's code.
import random
import time
import ./cell { Reading }
import ./pit { Pit }
import ./plan { Plan }
import ./planting { Finding }
import ./refusal { Refusal }
import ./samples { day }
import ./survey { Figures, Survey }
import ./terms { Terms }
import ./units { CubicMetres, Metres, Money }

type Patch {
  row: Int,
  column: Int,
  floor: Int,
  target: Int,
  phase: Int,
  heights: List<Int>,  // the original, and then every verified height
  heights_since_finish: List<Int> = [],
  topsoil: Int = 0,
  is_approved: Bool = false,
  is_digging: Bool = false,
  is_in_latest_survey: Bool = false,
  is_measured: Bool = false,  // by the latest survey, and since any digging ended
  pass_years: List<Int> = [],
  is_steep: Bool = false,  // as the latest survey judged it
}

fn Patch.original(self) -> Int { @heights[0] }

fn Patch.height(self) -> Int { @heights[@heights.size - 1] }

fn Patch.lowest(self) -> Int { @heights.min() else panic("it has its original height") }

fn Patch.is_worked(self) -> Bool {
  if @is_approved { return true }
  was_dug = @heights.any(height => height < @floor or height < @original() - 400)
  judged = if @phase == 0 or was_dug { copy @heights } else { [@height()] }
  judged.any(height => (height - @original()).abs() > 100)
}

fn Patch.is_unfinished(self) -> Bool { @is_digging or (@phase > 0 and not @is_approved) }

// How far it's below the height that it may not be dug from, if it has one.
fn Patch.depth_below_level(self) -> Int {
  if not @is_approved { return @original() - @height() }
  highest = @heights_since_finish.max() else return 0
  min(highest, @target - 300) - @height()
}

fn Patch.is_dug_unapproved(self) -> Bool { @depth_below_level() > 100 }

type Model {
  patches: List<Patch>,
  max_open_cells: Int,
  retained: Int = 0,
  surveyed_at: Moment? = none,
  is_survey_waiting: Bool = false,
}

fn Model.new(plan: Plan) -> Model {
  var patches = List<Patch>()
  for row, phases in plan.phases {
    for column, phase in phases {
      patches.push(Patch {
        row,
        column,
        floor: plan.floor_m[row][column].units,
        target: plan.target_m[row][column].units,
        phase,
        heights: [plan.original_m[row][column].units],
      })
    }
  }

  Model { patches, max_open_cells: plan.terms.max_open_area_m2 / 100 }
}

fn is_steep_slope(foot: Patch, top: Patch) -> Bool {
  limit = match ((top.row - foot.row).abs(), (top.column - foot.column).abs()) {
    (0, 1) | (1, 0) => 5_000
    (1, 1) => 7_071
    else => return false
  }

  top.height() - foot.height() > limit and top.target - foot.target <= limit
}

fn Model.judge_slopes(edit self) {
  patches = copy @patches
  for edit patch in @patches {
    patch.is_steep = patches.any(other => {
      is_steep_slope(patch, other)
        or (is_steep_slope(other, patch) and patch.is_worked() and not other.is_worked())
    })
  }
}

fn Patch.is_shaped(self) -> Bool {
  (@height() - @target).abs() <= 100 and @topsoil >= 300 and not @is_steep
}

fn Model.is_plantable(self, patch: Patch) -> Bool {
  patch.is_worked() and patch.is_measured and not patch.is_digging and patch.is_shaped()
}

fn Model.is_open(self, patch: Patch) -> Bool {
  is_established = patch.pass_years.any(year => patch.pass_years.has(year + 1))
  patch.is_worked() and not (@is_plantable(patch) and is_established)
}

fn Model.open_cells(self) -> Int { @patches.count(patch => @is_open(patch)) }

fn Model.topsoil_for(self, patch: Patch) -> Int {
  if not @is_open(patch) { return 0 }
  if patch.is_digging or not patch.is_measured { 300 } else { max(300 - patch.topsoil, 0) }
}

// A millimetre over a cell costs 40 cents to fill, 20 to cut and 200 in topsoil.
fn Model.cost_of(self, patch: Patch) -> Int {
  if not @is_open(patch) { return 0 }
  (height, topsoil, planting, regrading) = (patch.height(), @topsoil_for(patch), 30_000, 10_000)
  if patch.is_digging or not patch.is_measured {
    fill = patch.target - 300 - min(patch.floor, height - min(patch.topsoil, 300))
    return 40 * fill + 20 * max(height + 300 - patch.target, 0) + 200 * 300 + regrading + planting
  }

  gap = patch.target - height - topsoil
  earth = if gap > 100 { 40 * gap } else if gap < -100 { -20 * gap } else { 0 }
  earth + 200 * topsoil + planting + if patch.is_steep { regrading } else { 0 }
}

fn Model.cost(self) -> Int { @patches.sum(patch => @cost_of(patch)) }

fn Model.positions(self, is_wanted: fn(Patch) -> Bool) -> List<(Int, Int)> {
  @patches.filter(is_wanted).map(patch => (patch.row, patch.column))
}

// The volume of these depths, over cells of 100 m².
fn Model.volume(self, depth: fn(Patch) -> Int) -> CubicMetres {
  CubicMetres.units(100 * @patches.sum(depth))
}

fn Model.figures(self) -> Figures {
  Figures {
    dug_m3: @volume(it => if it.is_worked() { it.original() - it.lowest() } else { 0 }),
    filled_m3: @volume(it => if it.is_worked() { it.height() - it.lowest() } else { 0 }),
    below_floor_m3: @volume(it => max(it.floor - it.height(), 0)),
    ever_below_floor_m3: @volume(it => max(it.floor - it.lowest(), 0)),
    dug_unapproved_m3: @volume(it => if it.is_dug_unapproved() {
      it.depth_below_level()
    } else {
      0
    }),
    topsoil_needed_m3: @volume(it => @topsoil_for(it)),
    unsurveyed_m2: 100 * @patches.count(it => not it.is_in_latest_survey),
    steep_cells: @positions(it => it.is_steep),
    below_floor_cells: @positions(it => it.height() < it.floor),
    dug_unapproved_cells: @positions(it => it.is_dug_unapproved()),
  }
}

// Every reason to refuse a decision that would change this model into `after`, in order.
fn Model.objections(self, after: Model, is_approval: Bool, now: Moment) -> List<Refusal> {
  reasons: List<(Refusal, Bool)> = [
    (:survey_pending, @is_survey_waiting),
    (:survey_needed, not (@surveyed_at is some(surveyed) and now <= surveyed + 24h * 90)),
    (:below_floor, @patches.any(patch => patch.height() < patch.floor)),
    (:dug_unapproved, @patches.any(patch => patch.is_dug_unapproved())),
    (:survey_incomplete, @patches.any(it => it.is_unfinished() and not it.is_in_latest_survey)),
    (:too_much_open_ground, is_approval and after.open_cells() > @max_open_cells),
    (:deposit_short, after.retained < after.cost()),
  ]

  reasons.filter(it => it.1).map(it => it.0)
}

type Run {
  pit: Pit,
  model: Model,
  rng: random.Rng,
  now: Moment = day(0),
  refusals: Set<Refusal> = Set(),  // each kind that the pit has given
}

// Most readings are lawful, or few histories would get far. A larger site has no more bad ones.
fn Run.pick_reading(edit self, patch: Patch) -> (Int, Int)? {
  roll = @rng.below(25 * @model.patches.size)
  if roll < 5 { return none }
  if not patch.is_approved and roll == 6 { return (patch.original() - 399 - @rng.below(3), 0) }
  if not patch.is_approved and roll > 6 {
    return (patch.original() + 100 - @rng.below(201), if patch.phase == 0 { 300 } else { 0 })
  }

  if roll >= 20 {
    return (patch.target + 100 - @rng.below(201), 300 + @rng.below(2))
  }

  (patch.floor - 2_000 + @rng.below(17_000), @rng.below(500))
}

// The surveyor rejects some, and the county sometimes tries to decide while one waits.
fn Run.survey(edit self) {
  var found = List<(Int, Int)?>()
  for patch in copy @model.patches { found.push(@pick_reading(patch)) }
  readings = found.map(reading => reading.map(((height, topsoil)) => {
    Reading { height: Metres.units(height), topsoil: Metres.units(topsoil) }
  }))

  figures = @pit.submit_survey(Survey { measured_at: @now, readings }, @now)
  @model.is_survey_waiting = true
  if @rng.below(10) == 0 { @decide() }
  @model.is_survey_waiting = false
  if @rng.below(20) == 0 { return @pit.reject_survey() }

  @pit.verify_survey(1)
  @model.surveyed_at = @now
  for at, reading in found {
    edit patch = @model.patches[at]
    patch.is_in_latest_survey = reading is not none
    patch.is_measured = reading is not none
    (height, topsoil) = reading else continue
    patch.heights.push(height)
    if patch.is_approved and not patch.is_digging { patch.heights_since_finish.push(height) }
    patch.topsoil = topsoil
  }

  @model.judge_slopes()
  for at, reading in found {
    if reading is not none and not @model.patches[at].is_shaped() {
      @model.patches[at].pass_years.clear()
    }
  }

  expect figures == @model.figures()
}

fn Run.inspect(edit self) {
  (size, today) = (@model.patches.size, time.date(@now))

  // One pass on ground that isn't ready spoils the whole inspection.
  tried = @rng.below(size)
  if not @model.is_plantable(@model.patches[tried]) {
    too_early = List.filled_by(size, at => if at == tried { some(Finding.passed) } else { none })
    expect @pit.inspect(too_early, @now) fails :earthworks_unfinished
  }

  var findings = List<Finding?>()
  for at in 0..size {
    if @rng.below(15 * size / 4) == 0 {
      findings.push(:failed)
      @model.patches[at].pass_years.clear()
    } else if @model.is_plantable(@model.patches[at]) and @rng.below(8) > 0 {
      findings.push(:passed)
      @model.patches[at].pass_years.push(today.year)
    } else {
      findings.push(none)
    }
  }

  @pit.inspect(findings, @now)
}

fn Run.finish(edit self) {
  phase = @model.patches.first_where(patch => patch.is_digging)?.phase else return
  @pit.finish_digging(phase, @now)
  for edit patch in @model.patches {
    if patch.phase == phase { (patch.is_digging, patch.is_measured) = (false, false) }
  }
}

// Asks for the whole surplus, or a cent more, so the decision is always at its limit.
fn Run.decide(edit self) {
  waiting = @model.patches.filter(patch => patch.phase > 0 and not patch.is_approved)
  next = if @rng.below(4) > 0 { waiting.map(patch => patch.phase).min() } else { none }

  var after = copy @model
  for edit patch in after.patches {
    if patch.phase == next {
      patch = Patch { ..patch, is_approved: true, is_digging: true, pass_years: [] }
    }
  }

  release = max(after.retained - after.cost(), 0) + @rng.below(4) / 3
  after.retained -= release
  objections = @model.objections(after, next is not none, @now)
  ruling = @pit.decide(next, Money.units(release), @now) catch refusal {
    expect objections.first() == refusal
    @refusals.add(refusal)
    return
  }

  expect objections.is_empty()
  expect ruling.may_dig == after.positions(patch => patch.is_digging)
  @model = after
}

fn Run.take_step(edit self) {
  @now += 1m
  match @rng.below(4) {
    0 => @survey()
    1 => @finish()
    2 => @decide()
    else => {
      amount = 1 + @rng.below(150_000 * @model.patches.size)
      @pit.receive(Money.units(amount))
      @model.retained += amount
    }
  }
}

fn Run.compare(self) {
  expect @pit.open_area() == 100 * @model.open_cells()
  expect @pit.remaining_cost().units == @model.cost()
  expect @pit.deposit.retained().units == @model.retained
}

// Each cell touches the others, and is a phase of its own.
fn level_plan() -> Plan {
  Plan {
    terms: samples.terms(),
    original_m: [[100, 100], [100, 100]],
    floor_m: [[90, 90], [90, 90]],
    target_m: [[98, 98], [98, 98]],
    phases: [[1, 2], [3, 4]],
  }
}

// The last column is a natural cliff, which would seem to touch the first if rows wrapped around.
// Phase 3 is a steep knoll, and the ground at its foot can't be restored until it's dug.
fn hilly_plan() -> Plan {
  Plan {
    terms: Terms { ..samples.terms(), max_open_area_m2: 400 },
    original_m: [[100, 101, 102, 115], [99, 100, 101, 114], [98, 104, 100, 103]],
    floor_m: [[90, 91, 97, 110], [88, 92, 96, 109], [89, 93, 95, 98]],
    target_m: [[97, 98, 102, 115], [96, 99, 101, 114], [95, 99, 100, 103]],
    phases: [[1, 1, 0, 0], [2, 4, 0, 0], [2, 3, 0, 0]],
  }
}

test "a pit agrees with a plain model, year after year" {
  set_time_limit(120s)
  plan = each(level_plan(), hilly_plan())
  var restored_pits = 0, refusals = Set<Refusal>()
  for seed in 0..500 {
    var run = Run {
      pit: Pit("North", plan.lay_out()),
      model: Model(plan),
      rng: random.new(u64(seed)),
    }

    for year in 0..40 {
      run.now = day(150 + 365 * year)
      run.survey()
      run.inspect()
      for step in 0..6 {
        // Now and then the survey is left until it's about to be too old, or just is.
        if step == 4 and run.rng.below(4) == 0 { run.now += 24h * 90 - 1m * run.rng.below(6) }
        run.compare()
        run.take_step()
      }

      if run.pit.next_phase() is none and run.pit.open_area() == 0 {
        restored_pits += 1
        break
      }
    }

    refusals.add_all(run.refusals)
  }

  // Otherwise the histories would be too short, or too tame, to try every stage and refusal.
  expect restored_pits >= 10
  expect refusals.size == 7
}
