// The first screen, with a card for each tree.
import icons { Icon }
import ../../src/account
import ../../src/trees { ListedTree }
import ./layout { Shell }
import ./tree_forms { NewTreeDialog }

view GardenScreen() at "/" in Shell {
  live me = await Server.account.me()
  live all_trees = await Server.trees.list()
  live archived = @all_trees.filter(tree => tree.is_archived)
  var is_adding = false

  <title>"The garden"</title>
  <header>
    <h1>"The garden"</h1>
    if @me.is_owner {
      <button class="primary" on.click={@is_adding = true}>
        <Icon name={icons.plus}/>"Add a tree"
      </button>
    }
  </header>
  if @all_trees.is_empty() {
    <div class="empty"><h2>"No trees yet"</h2></div>
  }
  <div class="cards">
    for tree in @all_trees if not tree.is_archived { <TreeCard tree={tree}/> }
  </div>
  if not @archived.is_empty() {
    <details>
      <summary>"Archived trees ({@archived.size})"</summary>
      <ul class="list">
        for tree in @archived {
          <li><a href="/trees/{tree.id}">{tree.details.name}</a></li>
        }
      </ul>
    </details>
  }
  if @is_adding { <NewTreeDialog on.close={@is_adding = false}/> }
}

view TreeCard(tree: ListedTree) {
  <article class="card tree-card">
    <h2><a href="/trees/{tree.id}">{tree.details.name}</a></h2>
    <p class="muted">{tree.details.species}</p>
  </article>
}
