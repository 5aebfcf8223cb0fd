// Chooses each service's mode.
import ./allocation { Allocation }
import ./ranking
import ./region { Region }

pub fn choose(region: Region) -> Allocation {
  claim result.is_sound(region) and result.fits(region)

  // Whatever would run if there were no optional upgrades still runs.
  claim result.keeps(minimums(region))

  with_upgrades(region, minimums(region))
}

// The plan before any optional upgrade.
pub fn minimums(region: Region) -> Allocation {
  claim result.is_sound(region) and result.fits(region)

  with_minimums(region, Allocation.all_stopped(region))
}

// Starts the stopped services that fit, the most important first. Each brings its dependencies with
// it, which is how they get its priority, and one that doesn't fit holds nothing for them.
fn with_minimums(region: Region, start: Allocation) -> Allocation {
  proved require start.is_sound(region) and start.fits(region)
  claim result.is_sound(region) and result.fits(region) and result.keeps(start)

  var chosen = copy start
  for service in ranking.by_priority(region) {
    if chosen.modes[service] != :stopped { continue }
    trial = chosen.raised(region, service, :reduced)
    if trial.fits(region) { chosen = trial }
  }

  chosen
}

// Raises the reduced services that fit to full, the most important first.
fn with_upgrades(region: Region, start: Allocation) -> Allocation {
  proved require start.is_sound(region) and start.fits(region)
  claim result.is_sound(region) and result.fits(region) and result.keeps(start)

  var chosen = copy start
  ranking.pass_down(region, (service, _) => {
    if chosen.modes[service] == :reduced {
      trial = chosen.raised(region, service, :full)
      if trial.fits(region) { chosen = trial }
    }

    chosen.modes[service]
  })

  chosen
}
