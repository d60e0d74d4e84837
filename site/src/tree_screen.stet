// One tree: whether it's resting, and when each job can be done.
import icons { Icon }
import ../../src/account
import ../../src/advice
import ../../src/inbox
import ../../src/journal
import ../../src/plans { TreePlan }
import ./approval_cards { ApprovalCards }
import ./bonsai { Bonsai }
import ./job_rows { JobRows }
import ./layout { Shell }
import ./rest_status { RestStatus }
import ./tree_advice { AdviceSection }
import ./tree_forms { EditTreeDialog, style_name }
import ./tree_journal { Journal }
import ./tree_private_note { PrivateNoteSection }
import ./wording

view TreeScreen(id: Text) at "/trees/{id}" in Shell {
  live me = await Server.account.me()
  live plan = await Server.plans.of_tree(id)
  live history = await Server.journal.of_tree(id)
  live approvals = await Server.inbox.contents()
  live given_advice = await Server.advice.of_tree(id)

  <title>{@plan.tree.details.name}</title>
  <Portrait plan={@plan} may_edit={@me.is_owner}/>
  <ApprovalCards inbox={@approvals} tree_id={id}/>
  if not @plan.tree.is_archived { <JobRows plan={@plan} may_edit={@me.is_owner}/> }
  <div class="record">
    <Journal tree_id={id} history={@history} today={@plan.today}/>
    <div class="stack">
      <AdviceSection tree_id={id} given={@given_advice}/>
      if @me.is_owner { <PrivateNoteSection tree_id={id}/> }
    </div>
  </div>
}

view Portrait(plan: TreePlan, may_edit: Bool) {
  live details = plan.tree.details
  var is_editing = false

  <div class="portrait">
    <div class="alcove"><Bonsai tree={@details} month={plan.today.month}/></div>
    <div class="stack">
      <header class="row">
        <hgroup>
          <h1>{@details.name}</h1>
          <p>"{@details.species} · {style_name(@details.style)}"</p>
        </hgroup>
        if may_edit {
          <button class="end" on.click={@is_editing = true}>
            <Icon name={icons.pencil}/>"Edit tree"
          </button>
        }
      </header>
      if plan.tree.is_archived {
        <p class="alert">"This tree is archived, so no work can be recorded on it."</p>
      } else {
        <RestStatus plan={plan}/>
        if plan.rest is some(rest) {
          <p class="muted">
            "After {rest.job} on {wording.day(rest.day, plan.today)}, by {rest.author}."
          </p>
        }
      }
      if not @details.notes.is_blank() { <p class="written">{@details.notes}</p> }
    </div>
  </div>
  if @is_editing {
    <EditTreeDialog tree={plan.tree} on.close={@is_editing = false}/>
  }
}
