// Chooses the studies to save, in the order that they were named.
import ./losses { Loss }
import ./load { Limits, Load, Verdict }
import ./site { Site }
import ./studies { Study }

// There's a verdict for each study, which is none if it was skipped.
pub data Plan { verdicts: List<Verdict?>, load: Load }

// Each study is saved if it can be, along with those that were saved before it.
spec fn chosen(studies: [Study], site: Site, limits: Limits, start: Moment) -> [Loss] {
  last = studies.last() else return []
  earlier = studies[..studies.size - 1]
  had = chosen(earlier, site, limits, start)
  wanted = had + losses.expected(last, site)
  if not is_skipped(last, site) and limits.allow(wanted, start) { wanted } else { had }
}

spec fn is_skipped(study: Study, site: Site) -> Bool { losses.expected(study, site).is_empty() }

spec fn is_right(
  verdict: Verdict?,
  study: Study,
  earlier: [Study],
  site: Site,
  limits: Limits,
  start: Moment,
) -> Bool {
  given = verdict else return is_skipped(study, site)
  had = chosen(earlier, site, limits, start)
  not is_skipped(study, site) and given.is_right(had, losses.expected(study, site), limits, start)
}

pub fn make(studies: [Study], site: Site, limits: Limits, start: Moment) -> Plan {
  claim result.load.limits == limits and result.load.start == start
  claim result.load.taken == chosen(studies, site, limits, start)

  // A study's verdict depends only on those that were named before it.
  claim result.verdicts.size == studies.size
  claim every index, study in studies {
    is_right(result.verdicts[index], study, studies[..index], site, limits, start)
  }

  // A study that's said to be saved loses nothing that isn't copied.
  claim every index, study in studies {
    if result.verdicts[index] is some(:saved(_)) { is_rescued(study, site, result.load) }
  }

  var verdicts = List<Verdict?>(), load = Load(limits, start)
  for done, study in studies {
    invariant verdicts.size == done and load.limits == limits and load.start == start
    invariant load.taken == chosen(studies[..done], site, limits, start)

    // A verdict stays right, whatever is offered after it.
    invariant every index in 0..done {
      is_right(verdicts[index], studies[index], studies[..index], site, limits, start)
    }

    invariant every index in 0..done {
      if verdicts[index] is some(:saved(_)) { is_rescued(studies[index], site, load) }
    }

    lost = losses.lost_by(study, site)

    // allow(slow-guard): It is one more pass over the losses that are offered.
    verdicts.push(if lost.is_empty() { none } else { load.offer(lost) })
  }

  Plan { verdicts, load }
}

spec fn is_rescued(study: Study, site: Site, load: Load) -> Bool {
  every need in study.needs {
    if site.removals.get(need.step) is some(removal) {
      any loss in load.taken { loss.need == need and loss.removal == removal }
    }
  }
}
