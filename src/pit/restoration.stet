// Finishing a phase, and inspecting its planting.
part of pit

// Ends the right to dig a phase, for good. Later surveys of it then count towards its restoration.
pub fn Pit.finish_digging(edit self, phase: Phase, now: Moment) {
  claim succeeds
    == (not (old self).is_clock_behind(now)
      and (old @cells).any(cell => cell.plan.phase == phase and cell.permit is :digging))
  claim every at, cell in old @cells {
    @cells[at]
      == if succeeds and cell.plan.phase == phase and cell.permit is :digging {
        Cell { ..cell, permit: :finished(now) }
      } else {
        cell
      }
  }

  // Step: the proofs of the store's rules need this.
  claim @has_plan_of(old self)
    and audit.only_finishes_now(old self, self, true, now)
    and audit.follows_ruling(old self, self, none)
    and audit.follows_no_review(old self, self)
    and audit.follows_inspection(old self, self, none)

  if @is_clock_behind(now) { fail Refusal.clock_behind }
  if not @phases_being_dug().has(phase) { fail Refusal.not_being_dug }
  @cells = @cells.map(cell => {
    is_ending = cell.plan.phase == phase and cell.permit is :digging
    if is_ending { Cell { ..cell, permit: :finished(now) } } else { cell }
  })
}

pub fn Pit.phases_being_dug(self) -> List<Int> {
  claim every phase: Int {
    result.has(phase) == @cells.any(cell => cell.plan.phase == phase and cell.permit is :digging)
  }

  var phases = Set<Int>()
  for cell in @cells {
    if cell.permit is :digging { phases.add(cell.plan.phase) }
  }

  phases.keys().sorted()
}

pub fn Pit.inspect(edit self, findings: [Finding?], now: Moment) {
  require findings.size == @cells.size
  claim if fails { identical(self, old self) }

  // Harm: a cell whose planting fails isn't restored, even if it was before.
  claim if succeeds {
    every at in 0..@cells.size {
      if findings[at] == :failed { @cells[at].stage(@terms) != :restored }
    }
  }

  // It's refused only if the clock is behind, or it passes ground that isn't ready.
  claim succeeds
    == (not (old self).is_clock_behind(now) and every at, cell in old @cells {
      findings[at] != :passed or cell.stage(@terms) is :aftercare | :restored
    })

  claim if succeeds {
    every at, cell in old @cells {
      @cells[at].planting == match findings[at] {
        some(:passed) => cell.planting.after_pass(time.date(now), @terms.planting_seasons)
        some(:failed) => Planting.unplanted
        none => cell.planting
      }
    }
  }

  // Harm: a cell gains a season only by a pass, on earthworks that the last survey found finished.
  claim every at, cell in old @cells {
    if @cells[at].planting.seasons() > max(cell.planting.seasons(), 0) {
      findings[at] == :passed
        and cell.permit is not :digging
        and cell.surveyed_at is some(surveyed)
        and surveyed <= now
        and (if cell.permit is :finished(finished) { surveyed > finished })
        and cell.height >= cell.plan.floor
        and (cell.height - cell.plan.target).abs() <= @terms.tolerance_m
        and cell.topsoil >= @terms.topsoil_m
        and not cell.is_steep
    }
  }

  if @is_clock_behind(now) { fail Refusal.clock_behind }
  for at, cell in @cells {
    if findings[at] == :passed and not cell.is_ready_for_planting(@terms) {
      fail Refusal.earthworks_unfinished
    }
  }

  today = time.date(now)
  @cells = List.filled_by(@cells.size, at => @cells[at].inspected(@terms, findings[at], today))
}
