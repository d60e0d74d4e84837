// What the owner notes about a tree for herself, such as where it came from and what it cost.
import calls { Edit }
import server/backend { Tx, User }
import server/private_rows { Private }
import ./access
import ./state { PrivateNote, State }

pub type Note = state.Note

export query of_tree(user: User, db: State, tree_id: Text) -> Note {
  access.private_note(db, user.role, tree_id)
}

export mutation save(edit db: State, edit tx: Tx, tree_id: Text, change: Edit<Note>) -> Note {
  text = change.over(access.private_note(db, tx.role, tree_id))
  _ = access.tree(db, tree_id)
  db.private_notes.put(tree_id, Private(state.for_the_owner, PrivateNote { text }))
  text
}
