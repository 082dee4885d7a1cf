// What has to be copied to save a study.
import ./outlook
import ./site { Site }
import ./studies { Study }
import ./tree { Contents, Id }

// A file, folder or link, and when it goes. Only a file takes space or time.
pub data Item { id: Id, goes: Moment, file: Contents? }

pub fn lost_by(study: Study, site: Site) -> List<Item> {
  outlook.losses(study, site.removals).map(loss => {
    id = loss.need.step
    file = if site.tree.nodes[id].kind is :file(contents) { some(contents) } else { none }
    Item { id, goes: loss.removal.at, file }
  })
}
