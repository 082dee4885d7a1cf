// Chooses the studies to save, in the order that they were named.
import ./items
import ./load { Limits, Load, Verdict }
import ./site { Site }
import ./studies { Study }

// There's a verdict for each study, which is none if it was skipped.
pub data Plan { verdicts: List<Verdict?>, load: Load }

pub fn make(studies: [Study], site: Site, limits: Limits, start: Moment) -> Plan {
  var verdicts = List<Verdict?>(), load = Load(limits, start), named = Set<Text>()
  for study in studies {
    lost = if named.add(study.name) { items.lost_by(study, site) } else { [] }
    verdicts.push(if lost.is_empty() { none } else { load.offer(lost) })
  }

  Plan { verdicts, load }
}
