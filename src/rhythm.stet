// Measures the time from each of a bucket's tips to its next.
import ./study { Study }

pub type Gaps { pub readonly shortest: Int, pub readonly longest: Int, total: Int, count: Int }
  claim @count >= 1 and @shortest * @count <= @total <= @longest * @count

fn Gaps.new(gap: Int) -> Gaps { Gaps { shortest: gap, longest: gap, total: gap, count: 1 } }

fn Gaps.plus(self, gap: Int) -> Gaps {
  Gaps {
    shortest: min(@shortest, gap),
    longest: max(@longest, gap),
    total: @total + gap,
    count: @count + 1,
  }
}

// It's rounded to the nearest millisecond, with halves up.
pub fn Gaps.mean(self) -> Int {
  claim (2 * result - 1) * @count <= 2 * @total < (2 * result + 1) * @count
  claim @shortest <= result <= @longest

  (2 * @total + @count).floor_div(2 * @count)
}

// `measured` is the first and the last of the tips that the gaps lie between.
pub type Rhythm {
  pub readonly first_tip: Int? = none,
  pub readonly gaps: Gaps? = none,
  measured: (Int, Int)? = none,
}

fn Rhythm.measure_to(edit self, tip: Int) {
  (first, last) = @measured else {
    @measured = (tip, tip)
    return
  }

  @gaps = if @gaps is some(gaps) { gaps.plus(tip - last) } else { Gaps(tip - last) }
  @measured = (first, tip)
}

// Each bucket's rhythm in one cycle, or with no cycle in the whole search.
pub fn measure(study: Study) -> List<Rhythm> {
  (start, end) = (study.cycle?.start() else 0, study.cycle?.end() else study.search_ms)
  var rhythms = study.layout.plan.buckets.map(_ => Rhythm {}), run = study.run_at(0)
  run.watch_to(end, (at, event) => {
    :tipped(index) = event else return
    edit rhythm = rhythms[index]
    if rhythm.first_tip is none { rhythm.first_tip = at }
    if at > start { rhythm.measure_to(at) }
  })

  // The last gap runs into the next cycle.
  if study.cycle is some(cycle) {
    for edit rhythm in rhythms {
      if rhythm.measured is some((first, _)) { rhythm.measure_to(first + cycle.period()) }
    }
  }

  rhythms
}
