// The journals of all the trees together, a page at a time, since they only ever grow.
import fields
import text_search
import extra/data_table { Query, ServerPage }
import server/backend { User }
import ./access
import ./journal { ListedEntry }
import ./state { State }

pub data Line { tree_id: Text, tree: Text, entry: ListedEntry }

pub Line is fields.Fields

// An archived tree's journal is only on its own screen.
export query page(user: User, db: State, query: Query) -> ServerPage<Line> {
  words = query.search_words()
  var lines = List<Line>()
  for tree_id, tree in access.trees(db, user) {
    if tree.is_archived { continue }
    for entry in journal.of(db, user, tree_id) {
      text = "{tree.details.name} {entry.job} {entry.author} {entry.note}"
      if words.all(word => text_search.contains(text, word)) {
        lines.push(Line { tree_id, tree: tree.details.name, entry })
      }
    }
  }

  lines.sort_by(line => (line.entry.day, line.entry.number))
  if query.order("-day").is_descending { lines.reverse() }
  query.page_of(lines)
}
