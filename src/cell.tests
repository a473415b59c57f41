import ./samples { day, finished_cell, restored_cell, surveyed_alone }

fn Cell.sample_stage(self) -> Stage { @stage(samples.terms()) }

fn Cell.seen_at(self, height: Height) -> Cell {
  surveyed_alone(self, Reading { height, topsoil: 0.3 }, 500)
}

fn Cell.left_out(self) -> Cell { surveyed_alone(self, none, 600) }

test "unapproved ground is untouched while it stays within the tolerance" {
  expect samples.cell().sample_stage() == :untouched
  expect samples.cell().left_out().sample_stage() == :untouched
  expect samples.cell().seen_at(each(99.9, 100.1)).sample_stage() == :untouched
  expect samples.cell().seen_at(each(99.899, 100.101)).sample_stage() == :earthworks
}

test "ground that's put back isn't untouched if it has been below its floor, however slightly" {
  shallow = Cell(CellPlan { ..samples.cell().plan, floor: 99.8, target: 101 })
  expect shallow.seen_at(99.8).seen_at(100).sample_stage() == :untouched
  expect shallow.seen_at(99.799).seen_at(100).sample_stage() == :earthworks
}

test "ground that was dug stays open, though it's put back or left out" {
  dug = samples.cell().seen_at(97)
  expect dug.unapproved_depth(samples.terms()) == 3
  expect dug.left_out().unapproved_depth(samples.terms()) == 3
  expect dug.left_out().sample_stage() == :unsurveyed
  expect dug.seen_at(100).unapproved_depth(samples.terms()) == 0
  expect dug.seen_at(100).sample_stage() == :earthworks
}

test "earthworks are finished at the target height, with topsoil and no steep slope" {
  expect finished_cell(each(97.9, 98.1), 0.3).sample_stage() == :aftercare
  expect finished_cell(each(97.899, 98.101), 0.3).sample_stage() == :earthworks
  expect finished_cell(98, 0.299).sample_stage() == :earthworks
  expect Cell { ..restored_cell(), is_steep: true }.sample_stage() == :earthworks
}

test "the tolerance never excuses ground below the floor" {
  terms = Terms { ..samples.terms(), tolerance_m: 10 }
  expect finished_cell(90, 0.3).stage(terms) == :aftercare
  expect finished_cell(89.999, 0.3).stage(terms) == :earthworks
  expect finished_cell(89.999, 0.3).depth_below_floor() == 0.001
}

test "ground isn't restored while it may be dug, or on a survey from before that ended" {
  expect restored_cell().sample_stage() == :restored
  expect Cell { ..restored_cell(), permit: :digging }.sample_stage() == :digging
  expect Cell { ..restored_cell(), permit: :finished(day(each(1, 2))) }.sample_stage()
    == :unsurveyed
}

test "a restored cell that's left out of a survey is open until it's measured again" {
  expect restored_cell().left_out().sample_stage() == :unsurveyed
  expect restored_cell().left_out().seen_at(98).sample_stage() == :restored
}

test "digging a restored cell again loses its planting" {
  expect restored_cell().seen_at(95).seen_at(98).planting == :unplanted
}
