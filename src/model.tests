// Takes a pit through long random histories beside a plain model, which is written from README.md
// in millimetres and cents, and calls none of the program's code.
import random
import time
import ./cell { Reading }
import ./grid { Grid }
import ./pit { Outcome, Pit, Preview }
import ./plan { Changes, Phase, Plan }
import ./planting { Finding }
import ./refusal { Refusal }
import ./samples { day }
import ./survey { Figures, Survey, figures_of }
import ./terms { Rates, Terms }
import ./units { CubicMetres, Height, Metres, Money }

type Patch {
  row: Int,
  column: Int,
  floor: Int,
  target: Int,
  phase: Int,
  heights: List<Int>,              // the original, and then every verified height
  level: Int? = none,              // once it's been measured since its phase finished
  has_raised_floor: Bool = false,  // and no survey has measured it since
  topsoil: Int = 0,
  is_approved: Bool = false,
  is_digging: Bool = false,
  is_in_latest_survey: Bool = false,
  is_measured: Bool = false,  // by the latest survey, and since any digging ended
  pass_years: List<Int> = [],
  is_steep: Bool = false,  // as the latest survey or amendment judged it
}

fn Patch.original(self) -> Int { @heights[0] }

fn Patch.height(self) -> Int { @heights[@heights.size - 1] }

fn Patch.lowest(self) -> Int { @heights.min() else panic("it has its original height") }

fn Patch.is_worked(self) -> Bool {
  if @is_approved or @lowest() < @floor { return true }
  was_dug = @heights.any(height => height < @original() - 400)
  judged = if @phase == 0 or was_dug { copy @heights } else { [@height()] }
  judged.any(height => (height - @original()).abs() > 100)
}

fn Patch.is_unfinished(self) -> Bool { @is_digging or (@phase > 0 and not @is_approved) }

// How far it's below the height that it may not be dug from, if it has one.
fn Patch.depth_below_level(self) -> Int {
  if not @is_approved { return @original() - @height() }
  (@level else return 0) - @height()
}

fn Patch.is_dug_unapproved(self) -> Bool { @depth_below_level() > 100 }

type Model {
  patches: List<Patch>,
  max_open_cells: Int,
  fill_per_mm: Int = 40,
  payments: List<Int> = [],  // those that aren't cancelled
  released: Int = 0,
  surveyed_at: Moment? = none,
  is_survey_waiting: Bool = false,
}

fn Model.new(plan: Plan) -> Model {
  var patches = List<Patch>()
  for row, phases in plan.phases {
    for column, phase in phases {
      patches.push(Patch {
        row,
        column,
        floor: plan.floor_m[row][column].units,
        target: plan.target_m[row][column].units,
        phase,
        heights: [plan.original_m[row][column].units],
      })
    }
  }

  Model { patches, max_open_cells: plan.terms.max_open_area_m2 / 100 }
}

fn Model.retained(self) -> Int { @payments.sum() - @released }

// It's none unless the two touch.
fn rise_limit(foot: Patch, top: Patch) -> Int? {
  match ((top.row - foot.row).abs(), (top.column - foot.column).abs()) {
    (0, 1) | (1, 0) => 5_000
    (1, 1) => 7_071
    else => none
  }
}

fn is_steep_slope(foot: Patch, top: Patch) -> Bool {
  limit = rise_limit(foot, top) else return false
  top.height() - foot.height() > limit and top.target - foot.target <= limit
}

fn Model.judge_slopes(edit self) {
  patches = copy @patches
  for edit patch in @patches {
    patch.is_steep = patches.any(other => {
      is_steep_slope(patch, other)
        or (is_steep_slope(other, patch) and patch.is_worked() and not other.is_worked())
    })
  }
}

fn Patch.is_shaped(self) -> Bool {
  (@height() - @target).abs() <= 100 and @topsoil >= 300 and not @is_steep
}

fn Model.is_plantable(self, patch: Patch) -> Bool {
  patch.is_worked() and patch.is_measured and not patch.is_digging and patch.is_shaped()
}

fn Model.is_open(self, patch: Patch) -> Bool {
  is_established = patch.pass_years.any(year => patch.pass_years.has(year + 1))
  patch.is_worked() and not (@is_plantable(patch) and is_established)
}

fn Model.open_cells(self) -> Int { @patches.count(patch => @is_open(patch)) }

fn Model.topsoil_for(self, patch: Patch) -> Int {
  if not @is_open(patch) { return 0 }
  if patch.is_digging or not patch.is_measured { 300 } else { max(300 - patch.topsoil, 0) }
}

// A millimetre over a cell costs 40 cents to fill at first, 20 to cut and 200 in topsoil.
fn Model.cost_of(self, patch: Patch) -> Int {
  if not @is_open(patch) { return 0 }
  (height, topsoil, planting, regrading) = (patch.height(), @topsoil_for(patch), 30_000, 10_000)
  if patch.is_digging or not patch.is_measured {
    fill = patch.target - 300 - min(patch.floor, height - min(patch.topsoil, 300))
    return @fill_per_mm * fill
      + 20 * max(height + 300 - patch.target, 0)
      + 200 * 300
      + regrading
      + planting
  }

  gap = patch.target - height - topsoil
  fill = if gap > 100 { gap } else { max(patch.floor - height, 0) }
  earth = @fill_per_mm * fill + if gap < -100 { -20 * gap } else { 0 }
  earth + 200 * topsoil + planting + if patch.is_steep { regrading } else { 0 }
}

fn Model.cost(self) -> Int { @patches.sum(patch => @cost_of(patch)) }

fn Model.positions(self, is_wanted: fn(Patch) -> Bool) -> List<(Int, Int)> {
  @patches.filter(is_wanted).map(patch => (patch.row, patch.column))
}

// The volume of these depths, over cells of 100 m².
fn Model.volume(self, depth: fn(Patch) -> Int) -> CubicMetres {
  CubicMetres.units(100 * @patches.sum(depth))
}

fn Model.figures(self) -> Figures {
  Figures {
    dug_m3: @volume(it => if it.is_worked() { it.original() - it.lowest() } else { 0 }),
    filled_m3: @volume(it => if it.is_worked() { it.height() - it.lowest() } else { 0 }),
    below_floor_m3: @volume(it => max(it.floor - it.height(), 0)),
    ever_below_floor_m3: @volume(it => max(it.floor - it.lowest(), 0)),
    dug_unapproved_m3: @volume(it => if it.is_dug_unapproved() {
      it.depth_below_level()
    } else {
      0
    }),
    topsoil_needed_m3: @volume(it => @topsoil_for(it)),
    unsurveyed_m2: 100 * @patches.count(it => not it.is_in_latest_survey),
    steep_cells: @positions(it => it.is_steep),
    below_floor_cells: @positions(it => it.height() < it.floor),
    dug_unapproved_cells: @positions(it => it.is_dug_unapproved()),
  }
}

// Every reason to refuse a step that would change this model into `after`, in order.
fn Model.objections(self, after: Model, has_to_fit: Bool, now: Moment) -> List<Refusal> {
  reasons: List<(Refusal, Bool)> = [
    (:survey_pending, @is_survey_waiting),
    (:survey_needed, not (@surveyed_at is some(surveyed) and now <= surveyed + 24h * 90)),
    (:survey_needed, @patches.any(patch => patch.has_raised_floor)),
    (:below_floor, @patches.any(patch => patch.height() < patch.floor)),
    (:dug_unapproved, @patches.any(patch => patch.is_dug_unapproved())),
    (:survey_incomplete, @patches.any(it => it.is_unfinished() and not it.is_in_latest_survey)),
    (:too_much_open_ground, has_to_fit and after.open_cells() > after.max_open_cells),
    (:deposit_short, after.retained() < after.cost()),
  ]

  reasons.filter(it => it.1).map(it => it.0)
}

fn Model.could_be_registered(self) -> Bool {
  phases = @patches.map(patch => patch.phase)
  phases.has(1) and @patches.all(patch => {
    patch.floor <= min(patch.original(), patch.target - 300)
      and if patch.phase == 0 {
        patch.target == patch.original()
      } else {
        (patch.phase == 1 or phases.has(patch.phase - 1))
          and phases.count(phase => phase == patch.phase) <= @max_open_cells
          and @patches.all(other => {
            (other.target - patch.target).abs() <= (rise_limit(patch, other) else return true)
          })
      }
  })
}

// Why this model's plan can never become that of `after`, if there's a reason.
fn Model.bar_to(self, after: Model) -> Refusal? {
  approved = @patches.filter(patch => patch.is_approved).map(patch => patch.phase)
  for at, was in @patches {
    now = after.patches[at]
    if was.phase != now.phase and (was.is_approved or approved.has(now.phase)) {
      return :phase_approved
    }
  }

  for at, was in @patches {
    floor = after.patches[at].floor
    was_below = was.heights.any(height => height < was.floor or height < floor)
    if floor != was.floor and ((was.is_approved and not was.is_digging) or was_below) {
      return :floor_fixed
    }
  }

  none
}

// Judges the model again under its new plan, and returns the cells that lost seasons.
fn Model.judge_again(edit self, before: Model) -> List<(Int, Int)> {
  var replanted = List<(Int, Int)>()
  for at, was in before.patches {
    edit patch = @patches[at]
    patch.level = was.level.map(level => min(level, patch.target - 300))
    if patch.is_digging and patch.floor > was.floor { patch.has_raised_floor = true }
    if patch.target != was.target and (patch.height() - patch.target).abs() > 100 {
      if not patch.pass_years.is_empty() { replanted.push((patch.row, patch.column)) }
      patch.pass_years.clear()
    }
  }

  @judge_slopes()
  replanted
}

type Run {
  pit: Pit,
  model: Model,
  rng: random.Rng,
  now: Moment = day(0),
  refusals: Set<Refusal> = Set(),  // each kind that the pit has given
  is_cancelling: Bool,
  is_amending: Bool,
  amendment_ends: Set<Text> = Set(),  // each way in which an amendment has ended
}

// Most readings are lawful, or few histories would get far. A larger site has no more bad ones.
fn Run.pick_reading(edit self, patch: Patch) -> (Int, Int)? {
  roll = @rng.below(25 * @model.patches.size)
  if roll < 5 { return none }
  if not patch.is_approved and roll == 6 { return (patch.original() - 399 - @rng.below(3), 0) }
  if not patch.is_approved and roll > 6 {
    return (patch.original() + 100 - @rng.below(201), if patch.phase == 0 { 300 } else { 0 })
  }

  if roll >= 20 {
    return (patch.target + 100 - @rng.below(201), 300 + @rng.below(2))
  }

  (patch.floor - 2_000 + @rng.below(17_000), @rng.below(500))
}

// The surveyor rejects some, and the county sometimes tries to decide while one waits.
fn Run.survey(edit self) {
  var found = List<(Int, Int)?>()
  for patch in copy @model.patches { found.push(@pick_reading(patch)) }
  var readings = found.map(reading => reading.map(((height, topsoil)) => {
    Reading { height: Metres.units(height), topsoil: Metres.units(topsoil) }
  }))

  // Now and then one cell's topsoil isn't measured. If that's refused, it's measured after all.
  skipped = @rng.below(4 * found.size)
  if found.get(skipped) is some(some((height, _))) {
    var partial = copy readings
    partial[skipped] = Reading { height: Metres.units(height), topsoil: none }
    patch = @model.patches[skipped]
    if @model.is_plantable(patch) or not patch.pass_years.is_empty() {
      survey = Survey { measured_at: @now, readings: partial }
      expect @pit.submit_survey(survey, @now) fails :topsoil_missing
      @refusals.add(:topsoil_missing)
    } else {
      (readings, found[skipped]) = (partial, (height, 0))
    }
  }

  figures = @pit.submit_survey(Survey { measured_at: @now, readings }, @now)
  @model.is_survey_waiting = true
  if @rng.below(10) == 0 { @decide() }
  if @is_amending and @rng.below(10) == 0 { @amend() }
  if @is_cancelling and @rng.below(10) == 0 { @cancel_payment() }
  @model.is_survey_waiting = false
  if @rng.below(20) == 0 { return @pit.reject_survey() }

  @pit.verify_survey(1)
  @model.surveyed_at = @now
  for at, reading in found {
    edit patch = @model.patches[at]
    patch.is_in_latest_survey = reading is not none
    patch.is_measured = reading is not none
    (height, topsoil) = reading else continue
    patch.heights.push(height)
    patch.has_raised_floor = false
    if patch.is_approved and not patch.is_digging {
      patch.level = min(max(patch.level else height, height), patch.target - 300)
    }

    patch.topsoil = topsoil
  }

  @model.judge_slopes()
  for at, reading in found {
    if reading is not none and not @model.patches[at].is_shaped() {
      @model.patches[at].pass_years.clear()
    }
  }

  expect figures == @model.figures()
}

fn Run.inspect(edit self) {
  (size, today) = (@model.patches.size, time.date(@now))

  // One pass on ground that isn't ready spoils the whole inspection.
  tried = @rng.below(size)
  if not @model.is_plantable(@model.patches[tried]) {
    too_early = List.filled_by(size, at => if at == tried { some(Finding.passed) } else { none })
    expect @pit.inspect(too_early, @now) fails :earthworks_unfinished
  }

  var findings = List<Finding?>()
  for at in 0..size {
    if @rng.below(15 * size / 4) == 0 {
      findings.push(:failed)
      @model.patches[at].pass_years.clear()
    } else if @model.is_plantable(@model.patches[at]) and @rng.below(8) > 0 {
      findings.push(:passed)
      @model.patches[at].pass_years.push(today.year)
    } else {
      findings.push(none)
    }
  }

  @pit.inspect(findings, @now)
}

fn Run.finish(edit self) {
  phase = @model.patches.first_where(patch => patch.is_digging)?.phase else return
  @pit.finish_digging(phase, @now)
  for edit patch in @model.patches {
    if patch.phase == phase { (patch.is_digging, patch.is_measured) = (false, false) }
  }
}

// Asks for the whole surplus, or a cent more, so the decision is always at its limit.
fn Run.decide(edit self) {
  waiting = @model.patches.filter(patch => patch.phase > 0 and not patch.is_approved)
  next = if @rng.below(4) > 0 { waiting.map(patch => patch.phase).min() } else { none }

  var after = copy @model
  for edit patch in after.patches {
    if patch.phase == next {
      patch = Patch { ..patch, is_approved: true, is_digging: true, pass_years: [] }
    }
  }

  release = max(after.retained() - after.cost(), 0) + @rng.below(4) / 3
  after.released += release
  objections = @model.objections(after, next is not none, @now)
  ruling = @pit.decide(next, Money.units(release), @now) catch refusal {
    expect objections.first() == refusal
    @refusals.add(refusal)
    return
  }

  expect objections.is_empty()
  expect ruling.may_dig == after.positions(patch => patch.is_digging)
  @model = after
}

fn Run.cancel_payment(edit self) {
  if @model.payments.is_empty() { return }
  amount = @model.payments.remove(@rng.below(@model.payments.size))
  @pit.cancel_payment(Money.units(amount))
}

// Changes a value or two in a copy of the model's plan, often to one that's at a limit.
fn Run.pick_plan(edit self) -> Model {
  var after = copy @model
  for _ in 0..=@rng.below(2) {
    edit patch = after.patches[@rng.below(after.patches.size)]
    match @rng.below(8) {
      0 => after.fill_per_mm = 30 + 10 * @rng.below(3)
      1 => after.max_open_cells = 1 + @rng.below(5)
      2 => patch.floor += 1_000 * (@rng.below(5) - 2)
      3 => patch.floor = patch.lowest() + @rng.below(2)
      4 => patch.target += 1_000 * (@rng.below(5) - 2)
      5 => patch.target = patch.height() + (100 + @rng.below(2)) * (2 * @rng.below(2) - 1)
      6 => patch.phase = @rng.below(6)
      else => (patch.phase, patch.target) = (0, patch.original())
    }
  }

  after
}

// The body that asks for the plan of `after`. It leaves out the cells that stay as they are.
fn Model.changes_to(self, after: Model) -> Changes {
  Changes {
    rates: Rates { ..samples.terms().rates, fill_per_m3: Money.units(10 * after.fill_per_mm) },
    max_open_area_m2: 100 * after.max_open_cells,
    floor_m: @grid_of<Height>(after, it => Metres.units(it.floor)),
    target_m: @grid_of<Height>(after, it => Metres.units(it.target)),
    phases: @grid_of<Phase>(after, it => it.phase),
  }
}

fn Model.grid_of<T: Copy + Owned + Equal>(self, after: Model, value: fn(Patch) -> T) -> Grid<T?> {
  var rows = List<List<T?>>()
  for at, patch in after.patches {
    if patch.column == 0 { rows.push([]) }
    rows[patch.row].push(if value(patch) == value(@patches[at]) { none } else { value(patch) })
  }

  rows
}

fn Run.amend(edit self) { @amendment_ends.add(@try_amendment()) }

// Returns how it ended.
fn Run.try_amendment(edit self) -> Text {
  var after = @pick_plan()
  is_sound = after != @model and after.could_be_registered()
  layout = @pit.plan().amended(@model.changes_to(after)) catch _ {
    expect not is_sound
    return "bad request"
  }

  expect is_sound
  if @model.bar_to(after) is some(bar) {
    expect @pit.preview(layout, @now) fails barred and barred == bar
    expect @pit.amend(layout, @now) fails refusal and refusal == bar
    return "{bar}"
  }

  is_only_rates = after == Model { ..@model, fill_per_mm: after.fill_per_mm }
  replant_cells = if is_only_rates { [] } else { after.judge_again(@model) }
  outcome = Outcome {
    open_area_m2: 100 * after.open_cells(),
    remaining_cost: Money.units(after.cost()),
    replant_cells,
  }

  objection = if is_only_rates { none } else { @model.objections(after, true, @now).first() }
  expect @pit.preview(layout, @now) == Preview { outcome, refusal: objection }
  found = @pit.amend(layout, @now) catch refusal {
    expect objection == refusal
    return "{refusal}"
  }

  expect objection is none and found == outcome
  @model = after
  expect figures_of(@pit.cells, @pit.shape, @pit.terms) == @model.figures()
  if is_only_rates { return "repriced" }
  if @model.patches.any(patch => patch.has_raised_floor) { return "raised a floor" }
  if replant_cells.is_empty() { "amended" } else { "replanted" }
}

fn Run.take_step(edit self) {
  @now += 1m
  if @is_amending and @rng.below(3) == 0 { return @amend() }
  if @is_cancelling and @rng.below(10) == 0 { return @cancel_payment() }
  match @rng.below(4) {
    0 => @survey()
    1 => @finish()
    2 => @decide()
    else => {
      amount = 1 + @rng.below(150_000 * @model.patches.size)
      @pit.receive(Money.units(amount))
      @model.payments.push(amount)
    }
  }
}

fn Run.compare(self) {
  expect @pit.open_area() == 100 * @model.open_cells()
  expect @pit.remaining_cost().units == @model.cost()
  expect @pit.deposit.retained().units == @model.retained()
  expect @pit.deposit.paid.units == @model.payments.sum()
}

// Each cell touches the others, and is a phase of its own.
fn level_plan() -> Plan {
  Plan {
    terms: samples.terms(),
    original_m: [[100, 100], [100, 100]],
    floor_m: [[90, 90], [90, 90]],
    target_m: [[98, 98], [98, 98]],
    phases: [[1, 2], [3, 4]],
  }
}

// The last column is a natural cliff, which would seem to touch the first if rows wrapped around.
// Phase 3 is a steep knoll, and the ground at its foot can't be restored until it's dug.
fn hilly_plan() -> Plan {
  Plan {
    terms: Terms { ..samples.terms(), max_open_area_m2: 400 },
    original_m: [[100, 101, 102, 115], [99, 100, 101, 114], [98, 104, 100, 103]],
    floor_m: [[90, 91, 97, 110], [88, 92, 96, 109], [89, 93, 95, 98]],
    target_m: [[97, 98, 102, 115], [96, 99, 101, 114], [95, 99, 100, 103]],
    phases: [[1, 1, 0, 0], [2, 4, 0, 0], [2, 3, 0, 0]],
  }
}

test "a pit agrees with a plain model, year after year" {
  set_time_limit(120s)
  plan = each(level_plan(), hilly_plan())
  (is_amending, is_cancelling) = each((false, false), (true, false), (true, true))
  var restored_pits = 0, refusals = Set<Refusal>(), amendment_ends = Set<Text>()
  for seed in 0..500 {
    var run = Run {
      pit: Pit("North", plan.lay_out()),
      model: Model(plan),
      rng: random.new(u64(seed)),
      is_cancelling,
      is_amending,
    }

    for year in 0..40 {
      run.now = day(150 + 365 * year)
      run.survey()
      run.inspect()
      for step in 0..6 {
        // Now and then the survey is left until it's about to be too old, or just is.
        if step == 4 and run.rng.below(4) == 0 { run.now += 24h * 90 - 1m * run.rng.below(6) }
        run.compare()
        run.take_step()
      }

      if run.pit.next_phase() is none and run.pit.open_area() == 0 {
        restored_pits += 1
        break
      }
    }

    refusals.add_all(run.refusals)
    amendment_ends.add_all(run.amendment_ends)
  }

  // Otherwise the histories would be too short, or too tame, to try every stage and refusal.
  expect restored_pits >= 10
  expect refusals.size == 8
  expect amendment_ends.size == if is_amending { 14 } else { 0 }
}
