// Works out who has to commit together, and who waits for whom. It only proposes: the engine checks
// each group before committing it.
import graph
import ./engine { Engine }
import ./names { Editor }

fn dependencies_of(state: Engine, editor: Editor) -> List<Editor> {
  state.dependencies(state.open[editor])
}

// Splits these editors into circles of mutual dependency, where someone who's in none is a circle
// of one. Each circle comes after those that it depends on.
fn circles(state: Engine, editors: Set<Editor>) -> List<Set<Editor>> {
  var edges = List<(Editor, Editor)>()
  for reader in editors {
    for author in dependencies_of(state, reader) {
      if editors.has(author) { edges.push((reader, author)) }
    }
  }

  graph.strongly_connected_components(editors.keys().sorted(), edges).map(circle => Set.of(circle))
}

pub fn all(state: Engine) -> List<Set<Editor>> { circles(state, Set.of(state.open.keys())) }

// The groups that may be able to commit, in the order to try them. One pass is enough, as a commit
// only frees groups that come later. Part of a circle may be listed, but it's never ready.
pub fn candidates(state: Engine) -> List<Set<Editor>> {
  waiting = state.open.filter_map((editor, work) => if work.is_waiting { editor } else { none })
  circles(state, Set.of(waiting))
}

// Those whom the editor depends on, directly or indirectly, and who haven't asked to commit.
pub fn awaited(state: Engine, editor: Editor) -> List<Editor> {
  needed = graph.reachable([editor], reader => dependencies_of(state, reader))
  needed.keys().filter(author => not state.open[author].is_waiting)
}

// The editors outside the group whose drafts it has read.
pub fn predecessors(state: Engine, group: Set<Editor>) -> List<Editor> {
  authors = Set.of(group.keys().flat_map(member => dependencies_of(state, member)))
  authors.difference(group).into_list()
}
