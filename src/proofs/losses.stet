// How the bytes of a list depend on its losses.
part of losses

// Neither order nor repeats matter, so losses never take more than others that include them.
pub proof fn part_takes_less(part: [Loss], whole: [Loss]) {
  require every loss in part { whole.has(loss) }
  claim bytes_of(part) <= bytes_of(whole)

  fewer_files(files_in(part), files_in(whole))
}

proof fn fewer_files(part: [Contents], whole: [Contents]) {
  require part.all_distinct(file => file), every file in part { whole.has(file) }
  claim part.sum(file => file.bytes) <= whole.sum(file => file.bytes)

  if part.last() is some(last) and whole.find(last) is some(at) {
    fewer_files(part[..part.size - 1], whole.without(at))
  }
}

pub proof fn one_more(losses: [Loss], loss: Loss) {
  claim bytes_of(losses + [loss]) == bytes_of(losses) + added_by(loss, losses)
  claim every by: Moment {
    bytes_due(losses + [loss], by)
      == bytes_due(losses, by)
        + if loss.removal.at <= by { added_by(loss, due(losses, by)) } else { 0 }
  } by {
    prove due(losses + [loss], by)
      == if loss.removal.at <= by { due(losses, by) + [loss] } else { due(losses, by) }
  }
}

pub spec fn added_by(loss: Loss, earlier: [Loss]) -> Int {
  if loss.file is some(file) and not files_in(earlier).has(file) { file.bytes } else { 0 }
}
