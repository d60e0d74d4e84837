// The dialogs in which the owner describes a tree.
import editing { Draft }
import router
import widgets/dialog
import ../../src/jobs
import ../../src/trees { Foliage, ListedTree, Style, TreeDetails }
import ./layout { Field }

pub table style_name(style: Style) -> Str {
  :informal => "Informal upright (moyōgi)"
  :formal   => "Formal upright (chokkan)"
  :slanting => "Slanting (shakan)"
  :cascade  => "Cascade (kengai)"
  :broom    => "Broom (hōkidachi)"
  :literati => "Literati (bunjin)"
}

table foliage_name(foliage: Foliage) -> Str {
  :evergreen => "Evergreen"
  :deciduous => "Deciduous"
  :blossom   => "Early blossom, like plum"
  :azalea    => "Late flowers, like satsuki"
}

pub view NewTreeDialog(on.close) {
  var draft = Draft<TreeDetails>.blank()

  <dialog.Dialog aria-label="Add a tree" class="wide-dialog" on.close={on.close()}>
    <form
      edits={edit @draft}
      key={0}
      on.submit={
        id = await Server.trees.add(form)
        router.push("/trees/{id}")
      }
    >
      <h2>"Add a tree"</h2>
      <TreeFields tree={edit @draft}/>
      <footer>
        <button type="button" on.click={on.close()}>"Cancel"</button>
        <button class="primary">"Save tree"</button>
      </footer>
    </form>
  </dialog.Dialog>
}

pub view EditTreeDialog(tree: ListedTree, on.close) {
  var draft = Draft.of(tree.details)

  <dialog.Dialog aria-label="Edit a tree" class="wide-dialog" on.close={on.close()}>
    <form
      edits={edit @draft}
      key={tree.id}
      on.submit={
        await Server.trees.update(tree.id, form)
        await on.close()
      }
    >
      <h2>"Edit a tree"</h2>
      <TreeFields tree={edit @draft}/>
      <footer>
        <button
          type="button"
          class="ghost aside"
          on.click={
            await Server.trees.set_archived(tree.id, not tree.is_archived, form)
            await on.close()
          }
        >
          if tree.is_archived { "Bring this tree back" } else { "Archive this tree" }
        </button>
        <button type="button" on.click={on.close()}>"Cancel"</button>
        <button class="primary">"Save tree"</button>
      </footer>
    </form>
  </dialog.Dialog>
}

view TreeFields(edit tree: Draft<TreeDetails>) {
  <div class="pairs">
    <Field label="Name" value={edit @tree.name} required autofocus/>
    <Field label="Species" value={edit @tree.species} required/>
    <label>
      "Style"
      <select value={edit @tree.style}>
        for style in Style.all { <option value={style}>{style_name(style)}</option> }
      </select>
    </label>
    <label>
      "Foliage"
      <select value={edit @tree.foliage}>
        for foliage in Foliage.all { <option value={foliage}>{foliage_name(foliage)}</option> }
      </select>
    </label>
  </div>
  <div><label>"Care notes for helpers" <textarea value={edit @tree.notes}></textarea></label></div>
  <SkippedJobs ids={edit @tree.skipped_jobs}/>
}

view SkippedJobs(edit ids: Draft<List<Text>>) {
  live all_jobs = Server.jobs.list()
  live in_use = (@all_jobs else []).filter(job => not job.is_retired)

  if not @in_use.is_empty() {
    <fieldset>
      <legend>"Jobs that this tree never needs"</legend>
      <div class="pairs tight">
        for job in @in_use {
          <label>
            <input type="checkbox" value={job.id} checked={edit @ids}/>{job.details.name}
          </label>
        }
      </div>
    </fieldset>
  }
}
