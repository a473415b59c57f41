import ./cell { Reading }
import ./grid
import ./plan { CellPlan }
import ./samples { finished_cell, restored_cell }
import ./terms { Rates }

fn needs(cell: Cell) -> Needs { needs_of(cell, samples.terms()) }

const dug_to_the_floor = Needs {
  fill: 7.7,
  cut: 2.3,
  topsoil: 0.3,
  regrading: true,
  planting: true,
}

test "untouched and restored ground needs nothing" {
  expect needs(samples.cell()) == Needs {} and needs(restored_cell()) == Needs {}
}

test "ground that may be dug is priced at its worst" {
  expect needs(Cell { ..samples.cell(), permit: :digging }) == dug_to_the_floor
}

test "unsurveyed ground is priced at its worst, and as deep as it was last seen" {
  expect needs(Cell { ..restored_cell(), surveyed_at: none })
    == Needs { ..dug_to_the_floor, cut: 0.3 }
  expect needs(Cell { ..finished_cell(88, 0), surveyed_at: none }).fill == 9.7
  expect needs(Cell { ..finished_cell(90, each(0.3, 3)), surveyed_at: none }).fill == 8
}

test "fill and cut leave room for the topsoil" {
  expect needs(finished_cell(95, 0)) == Needs { fill: 2.7, topsoil: 0.3, planting: true }
  expect needs(finished_cell(99, 0)) == Needs { cut: 1.3, topsoil: 0.3, planting: true }
  expect needs(finished_cell(97.8, 0.1)) == Needs { topsoil: 0.2, planting: true }
  expect needs(finished_cell(98, 2)) == Needs { planting: true }
}

test "a heap doesn't fill a hole, and deep topsoil doesn't cover a bare cell" {
  cells = [finished_cell(88, 0), Cell { ..finished_cell(108, 5), is_steep: true }]
  work = remaining(cells, samples.terms())
  expect work
    == Work { fill_m3: 970, cut_m3: 1_000, topsoil_m3: 30, regrading_m2: 100, planting_m2: 200 }
  expect work.cost(samples.terms()) == 3_880 + 2_000 + 600 + 100 + 600
}

test "part of a cent is rounded up" {
  work = Work { fill_m3: 0.001, cut_m3: 0, topsoil_m3: 0, regrading_m2: 0, planting_m2: 0 }
  expect work.cost(samples.terms()) == 0.01
}

test "the dearest site that the limits allow can be priced" {
  rates = Rates {
    fill_per_m3: 10_000,
    cut_per_m3: 10_000,
    topsoil_per_m3: 10_000,
    regrading_per_m2: 10_000,
    planting_per_m2: 10_000,
  }

  terms = Terms { ..samples.terms(), cell_size_m: 50, topsoil_m: 10, rates }
  deepest = Cell(CellPlan { original: 5_500, floor: -500, target: 5_500, phase: 1 })
  cells = List.filled(grid.max_cells, Cell { ..deepest, permit: :digging })
  expect remaining(cells, terms).cost(terms) == 15_030_000_000_000_000
}
