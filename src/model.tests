// Takes a pit through long random histories beside a plain model, which is written from README.md
// in millimetres and cents, and calls none of the program's code.
import random
import time
import ./cell { Reading }
import ./pit { Pit }
import ./plan { Plan }
import ./planting { Finding }
import ./samples { day }
import ./survey { Survey }
import ./units { Metres, Money }

// The site has two rows of two cells, so each touches the others, and is a phase of its own.
const original = 100_000
const floor = 90_000
const target = 98_000

type Patch {
  heights: List<Int> = [original],  // every verified height, in order
  topsoil: Int = 0,
  is_approved: Bool = false,
  is_digging: Bool = false,
  is_measured: Bool = false,  // by the latest survey, and since any digging ended
  pass_years: List<Int> = [],
}

fn Patch.height(self) -> Int { @heights[@heights.size - 1] }

type Model { patches: List<Patch> = List.filled(4, Patch {}), retained: Int = 0 }

fn Model.is_steep(self, at: Int) -> Bool {
  any other in 0..4 {
    @patches[other].height() - @patches[at].height() > if at + other == 3 { 7_071 } else { 5_000 }
  }
}

fn Model.is_shaped(self, at: Int) -> Bool {
  patch = @patches[at]
  (patch.height() - target).abs() <= 100 and patch.topsoil >= 300 and not @is_steep(at)
}

fn Model.is_plantable(self, at: Int) -> Bool {
  @patches[at].is_measured and not @patches[at].is_digging and @is_shaped(at)
}

fn Model.is_open(self, at: Int) -> Bool {
  patch = @patches[at]
  is_worked = patch.is_approved or patch.heights.any(height => (height - original).abs() > 100)
  is_established = patch.pass_years.any(year => patch.pass_years.has(year + 1))
  is_worked and not (@is_plantable(at) and is_established)
}

fn Model.open_cells(self) -> List<Int> { [0, 1, 2, 3].filter(at => @is_open(at)) }

// A millimetre over a cell costs 40 cents to fill, 20 to cut and 200 in topsoil.
fn Model.cost_of(self, at: Int) -> Int {
  (patch, planting, regrading) = (@patches[at], 30_000, 10_000)
  height = patch.height()
  if patch.is_digging or not patch.is_measured {
    fill = target - 300 - min(floor, height)
    return 40 * fill + 20 * max(height + 300 - target, 0) + 200 * 300 + regrading + planting
  }

  topsoil = max(300 - patch.topsoil, 0)
  gap = target - height - topsoil
  earth = if gap > 100 { 40 * gap } else if gap < -100 { -20 * gap } else { 0 }
  earth + 200 * topsoil + planting + if @is_steep(at) { regrading } else { 0 }
}

fn Model.cost(self) -> Int { @open_cells().sum(at => @cost_of(at)) }

fn Model.has_breach(self) -> Bool {
  @patches.any(patch => patch.height() < if patch.is_approved { floor } else { original - 100 })
}

type Run { pit: Pit, model: Model = Model {}, rng: random.Rng, now: Moment = day(0) }

// Most readings are lawful, or few histories would get far.
fn Run.pick_reading(edit self, at: Int) -> (Int, Int)? {
  roll = @rng.below(100)
  if roll < 5 { return none }
  if not @model.patches[at].is_approved and roll >= 6 {
    return (original + 100 - @rng.below(201), 0)
  }

  if roll >= 20 { return (target + 100 - @rng.below(201), 300 + @rng.below(2)) }
  (floor - 2_000 + @rng.below(17_000), @rng.below(500))
}

fn Run.survey(edit self) {
  found = List.filled_by(4, at => @pick_reading(at))
  readings = found.map(reading => reading.map(((height, topsoil)) => {
    Reading { height: Metres.units(height), topsoil: Metres.units(topsoil) }
  }))

  _ = @pit.submit_survey(Survey { measured_at: @now, readings }, @now)
  @pit.verify_survey(1)

  for at, reading in found {
    edit patch = @model.patches[at]
    patch.is_measured = reading is not none
    (height, topsoil) = reading else continue
    patch.heights.push(height)
    patch.topsoil = topsoil
  }

  for at in 0..4 {
    if found[at] is not none and not @model.is_shaped(at) { @model.patches[at].pass_years.clear() }
  }
}

fn Run.inspect(edit self) {
  var findings = List<Finding?>()
  for at in 0..4 {
    if @rng.below(15) == 0 {
      findings.push(:failed)
      @model.patches[at].pass_years.clear()
    } else if @model.is_plantable(at) and @rng.below(8) > 0 {
      findings.push(:passed)
      @model.patches[at].pass_years.push(time.date(@now).year)
    } else {
      findings.push(none)
    }
  }

  @pit.inspect(findings, time.date(@now))
}

fn Run.finish(edit self) {
  at = @model.patches.find_where(patch => patch.is_digging) else return
  @pit.finish_digging(at + 1, @now)
  @model.patches[at].is_digging = false
  @model.patches[at].is_measured = false
}

// Asks for the whole surplus, or a cent more, so the decision is always at its limit.
fn Run.decide(edit self) {
  next = if @rng.below(4) > 0 {
    @model.patches.find_where(patch => not patch.is_approved)
  } else {
    none
  }

  var after = copy @model
  if next is some(at) {
    after.patches[at] = Patch {
      ..after.patches[at],
      is_approved: true,
      is_digging: true,
      pass_years: [],
    }
  }

  release = max(after.retained - after.cost(), 0) + @rng.below(4) / 3
  after.retained -= release
  is_allowed = not @model.has_breach()
    and after.retained >= after.cost()
    and (next is none or after.open_cells().size <= 2)

  ruling = @pit.decide(next.map(at => at + 1), Money.units(release), @now) catch _ {
    expect not is_allowed
    return
  }

  expect is_allowed
  expect ruling.may_dig
    == [0, 1, 2, 3].filter(at => after.patches[at].is_digging).map(at => (at / 2, at % 2))
  @model = after
}

fn Run.take_step(edit self) {
  @now += 1m
  match @rng.below(4) {
    0 => @survey()
    1 => @finish()
    2 => @decide()
    else => {
      amount = 1 + @rng.below(600_000)
      @pit.receive(Money.units(amount))
      @model.retained += amount
    }
  }
}

fn Run.compare(self) {
  expect @pit.open_area() == 100 * @model.open_cells().size
  expect @pit.remaining_cost().units == @model.cost()
  expect @pit.deposit.retained().units == @model.retained
}

test "a pit agrees with a plain model, year after year" {
  plan = Plan {
    terms: samples.terms(),
    original_m: [[100, 100], [100, 100]],
    floor_m: [[90, 90], [90, 90]],
    target_m: [[98, 98], [98, 98]],
    phases: [[1, 2], [3, 4]],
  }

  var restored_pits = 0
  for seed in 0..500 {
    var run = Run { pit: Pit("North", plan.lay_out()), rng: random.new(u64(seed)) }
    for year in 0..40 {
      run.now = day(150 + 365 * year)
      run.survey()
      run.inspect()
      for _ in 0..6 {
        run.compare()
        run.take_step()
      }

      if run.pit.next_phase() is none and run.pit.open_area() == 0 {
        restored_pits += 1
        break
      }
    }
  }

  // Otherwise the histories would be too short to try the later stages.
  expect restored_pits >= 10
}
