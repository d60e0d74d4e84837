// The trees, which the owner adds and describes.
import calls { Edit }
import server/backend { Tx }
import ./access
import ./names
import ./state { State, Tree }

pub type TreeDetails = state.TreeDetails
pub type Style = state.Style
pub type Foliage = state.Foliage

pub data ListedTree { key id: Text, details: TreeDetails, is_archived: Bool }

pub fn listed(id: Str, tree: Tree) -> ListedTree {
  ListedTree { id, details: tree.details, is_archived: tree.is_archived }
}

export mutation add(edit db: State, edit tx: Tx, details: TreeDetails) -> Text {
  access.check_owner(tx, "add a tree")
  id = tx.new_id()
  names.check(db, :tree, id, details.name)
  db.trees.insert(id, Tree { details })
  id
}

export mutation update(
  edit db: State,
  edit tx: Tx,
  id: Text,
  change: Edit<TreeDetails>,
) -> TreeDetails {
  access.check_owner(tx, "change a tree")
  var tree = access.tree(db, id)
  tree.details = change.over(tree.details)
  names.check(db, :tree, id, tree.details.name)
  db.trees.put(id, tree)
  tree.details
}

// This is done from the tree's dialog, so it saves what was typed there too.
export mutation set_archived(
  edit db: State,
  edit tx: Tx,
  id: Text,
  is_archived: Bool,
  change: Edit<TreeDetails>,
) -> TreeDetails {
  access.check_owner(tx, "archive a tree or bring it back")
  details = update(edit db, edit tx, id, change)
  db.trees.put(id, Tree { details, is_archived })
  details
}
