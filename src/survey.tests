import ./plan { Plan }
import ./samples { bare, day }

// The figures after each of these surveys in turn, while phase 1 is being dug.
fn figures_after(surveys: [List<Reading?>], plan: Plan = samples.plan()) -> Figures {
  layout = plan.lay_out()
  var cells = layout.cells.map(each => {
    Cell { ..Cell(each), permit: if each.phase == 1 { :digging } else { :not_approved } }
  })

  for readings in surveys {
    cells = Survey { measured_at: day(1), readings }.applied_to(cells, layout.shape, layout.terms)
  }

  figures_of(cells, layout.shape, layout.terms)
}

test "dug and filled volumes add up over surveys" {
  figures = figures_after([bare([92, 96, 100, 100]), bare([95, 95, 100, 100])])
  expect figures.dug_m3 == 1_300 and figures.filled_m3 == 300
  expect figures.topsoil_needed_m3 == 60 and figures.unsurveyed_m2 == 0
}

test "small errors on untouched ground aren't digging" {
  figures = figures_after([bare([100, 100, 99.9, 100.1])])
  expect figures.dug_m3 == 0 and figures.filled_m3 == 0 and figures.dug_unapproved_m3 == 0
}

test "a heap in one cell doesn't cancel a hole in another" {
  figures = figures_after([bare([88, 150, 100, 100])])
  expect figures.below_floor_m3 == 200 and figures.below_floor_cells == [(0, 0)]
}

test "a hole stays until that cell is seen filled, and is remembered after that" {
  hole = bare([88, 90, 100, 100])
  left_out = figures_after([hole, bare([none, 90, 100, 100])])
  expect left_out.below_floor_m3 == 200 and left_out.unsurveyed_m2 == 100
  filled = figures_after([hole, bare([90, 90, 100, 100])])
  expect filled.below_floor_m3 == 0 and filled.ever_below_floor_m3 == 200
}

test "digging ahead of approval, or outside every phase, is found" {
  figures = figures_after([bare([96, 96, 97, 99])])
  expect figures.dug_unapproved_m3 == 400 and figures.dug_unapproved_cells == [(0, 2), (0, 3)]
}

test "a slope is found at its foot, even if its top is left out" {
  expect figures_after([bare([90, 95, 100, 100])]).steep_cells.is_empty()
  expect figures_after([bare([90, 90, each(100, none), 100])]).steep_cells == [(0, 1)]
}

test "a slope can be too steep only along a diagonal" {
  plan = Plan {
    terms: samples.terms(),
    original_m: [[100, 100], [100, 100]],
    floor_m: [[90, 90], [90, 90]],
    target_m: [[100, 100], [100, 100]],
    phases: [[1, 1], [2, 2]],
  }

  expect figures_after([bare([92, 96, 96, 100])], plan).steep_cells == [(0, 0)]
}

test "a natural cliff isn't a steep slope" {
  plan = Plan {
    ..samples.plan(),
    original_m: [[100, 100, 100, 150]],
    target_m: [[98, 98, 100, 150]],
    phases: [[1, 1, 0, 0]],
  }

  expect figures_after([bare([100, 100, 100, each(150, 160)])], plan).steep_cells.is_empty()
}

test "a slope's top is steep too if just its foot is untouched, as this same survey leaves them" {
  expect figures_after([bare([100, 100, 100, 106])]).steep_cells == [(0, 2), (0, 3)]
  expect figures_after([bare([100, 100, 101, 107])]).steep_cells == [(0, 2)]

  knoll = Plan { ..samples.plan(), original_m: [[100, 100, 106, 100]] }
  expect figures_after([bare([100, 100, 106, 100])], knoll).steep_cells == [(0, 1), (0, 3)]
}
