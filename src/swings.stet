// How each bucket moves in the picture. Its tilts and levels are those of scoop.stet.
import ./plan { Tip }
import ./scoop { empty_level, full_level, full_tilt, level_of, spilling_level }
import ./study { Study }
import ./track { Move, Track }

// `counter_tilt` turns the water back, so that its surface stays level.
pub data Swing { tilt: Track, counter_tilt: Track, level: Track }

pub fn record(study: Study) -> List<Swing> {
  buckets = study.layout.plan.buckets
  var run = study.run_at(study.playback.start)
  var water = run.state.vessels.map(vessel => vessel.water)
  var swings = List.filled_by(buckets.size, index => Swing {
    tilt: Track(0.0),
    counter_tilt: Track(0.0),
    level: Track(level_of(water[index], buckets[index])),
  })

  for index, vessel in run.state.vessels {
    swung_ms = vessel.ms_since_tip() else continue
    water[index] = 0
    swings[index].add_tip(study.layout.plan.tip(index, run.now - swung_ms))
  }

  for stretch in study.playback.stretches(study.playback.start, study.playback.end) {
    if stretch.is_skipped {
      run.skip_to(stretch.end)
      for index, vessel in run.state.vessels {
        from = level_of(replace(edit water[index], vessel.water), buckets[index])
        to = level_of(vessel.water, buckets[index])
        if to != from {
          swings[index].level.add(Move { start: stretch.start, end: stretch.end, from, to })
        }
      }

      continue
    }

    run.watch_to(stretch.end, (at, event) => match event {
      :landed(landing) => if landing.target is :bucket(index) {
        water[index] += landing.drops
        swings[index].level.jump(at, level_of(water[index], buckets[index]))
      }
      :tipped(index) => {
        water[index] = 0
        swings[index].add_tip(study.layout.plan.tip(index, at))
      }
      :missed(_, _) => {}
    })
  }

  swings
}

// The bucket lingers at full tilt for the first third of its return, while it's seen to drain.
fn Swing.add_tip(edit self, tip: Tip) {
  Tip { at, spills, back, .. } = tip
  drained = spills + (back - spills) / 3
  @add_turn(Move { start: at, end: spills, from: 0.0, to: full_tilt, ease: :speeding })
  @add_turn(Move { start: drained, end: back, from: full_tilt, to: 0.0, ease: :slowing })
  @level.add(Move { start: at, end: spills, from: full_level, to: spilling_level, ease: :speeding })
  @level.add(Move { start: spills, end: drained, from: spilling_level, to: empty_level })
}

fn Swing.add_turn(edit self, turn: Move) {
  @tilt.add(turn)
  @counter_tilt.add(Move { ..turn, from: 0.0 - turn.from, to: 0.0 - turn.to })
}
