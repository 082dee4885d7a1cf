// Finds all that a case study depends on.
import ./chains { Fault }
import ./survey { Survey }
import ./tree { Id }

// A file, folder or link that a study depends on. `through` is a link of the study's that leads
// there, and is none for the study's own folder and what's in it.
pub data Need { step: Id, through: Id? }

pub data Dangling { fault: Fault, through: Id? }

// A folder comes before what's in it in `needs`, and no step is there twice.
pub data Study { name: Text, needs: List<Need> = [], dangling: List<Dangling> = [] }

type Trace {
  study: Study,
  needed: Set<Id> = Set(),
  entered: Set<Id> = Set(),
  folders_left: Deque<Need> = Deque(),
}

// `path` is absolute. A link to a folder needs all that's in that folder, and its links in turn.
pub fn trace_study(edit survey: Survey, name: Str, path: Str) -> Study {
  var found = Trace { study: Study { name } }
  found.follow(edit survey, survey.tree.root(), path, none)
  while found.folders_left.pop_front() is some(folder) {
    for id in survey.list(folder.step) {
      found.need(id, folder.through)
      match survey.tree.nodes[id].kind {
        :folder => found.enter(id, folder.through)
        :link(_) => {
          link_name = "{survey.tree.nodes[id].name()}"
          found.follow(edit survey, folder.step, link_name, folder.through else id)
        }
        :file(_) | :special => {}
      }
    }
  }

  found.study
}

fn Trace.follow(edit self, edit survey: Survey, from: Id, path: Str, through: Id?) {
  chain = chains.follow(edit survey, from, path)
  for step in chain.steps { @need(step, through) }
  match chain.end {
    :reached(id) => if survey.tree.nodes[id].kind is :folder { @enter(id, through) }
    :dangling(fault) => @study.dangling.push(Dangling { fault, through })
    :unreadable => {}  // The survey has it among its gaps.
  }
}

fn Trace.need(edit self, step: Id, through: Id?) {
  if @needed.add(step) { @study.needs.push(Need { step, through }) }
}

fn Trace.enter(edit self, folder: Id, through: Id?) {
  if @entered.add(folder) { @folders_left.push_back(Need { step: folder, through }) }
}
