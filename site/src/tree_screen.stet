// One tree.
import icons { Icon }
import ../../src/account
import ../../src/trees
import ./layout { Shell }
import ./tree_forms { EditTreeDialog, style_name }

view TreeScreen(id: Text) at "/trees/{id}" in Shell {
  live me = await Server.account.me()
  live tree = await Server.trees.one(id)
  live details = @tree.details
  var is_editing = false

  <title>{@details.name}</title>
  <header>
    <hgroup>
      <h1>{@details.name}</h1>
      <p>"{@details.species} · {style_name(@details.style)}"</p>
    </hgroup>
    if @me.is_owner {
      <button on.click={@is_editing = true}><Icon name={icons.pencil}/>"Edit tree"</button>
    }
  </header>
  if @tree.is_archived {
    <p class="alert">"This tree is archived, so no work can be recorded on it."</p>
  }
  <p class="written">{@details.notes}</p>
  if @is_editing {
    <EditTreeDialog tree={@tree} on.close={@is_editing = false}/>
  }
}
