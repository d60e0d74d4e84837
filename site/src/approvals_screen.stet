// What has been put to the owner, and what she has answered.
import ../../src/inbox
import ./approval_cards { ApprovalCards, Reply, StageBadge }
import ./job_marks { JobMark }
import ./layout { Shell }
import ./wording

view ApprovalsScreen() at "/approvals" in Shell {
  live contents = await Server.inbox.contents()

  <title>"Approvals"</title>
  <header>
    <hgroup><h1>"Approvals"</h1><p>"Only the owner can approve work during a rest."</p></hgroup>
  </header>
  if @contents.reports.is_empty() and @contents.open.is_empty() {
    <div class="empty">
      <h2>"Nothing is waiting"</h2>
      <p>"To ask about a resting tree, open it and press Record beside the job."</p>
    </div>
  }
  <ApprovalCards inbox={@contents}/>
  if @contents.later_report_count > 0 {
    <p class="muted">
      "{@contents.later_report_count.with_noun("more report", "more reports")} will appear as these are answered."
    </p>
  }
  if not @contents.closed.is_empty() {
    <section>
      <h2>"Earlier requests"</h2>
      <ul class="list journal">
        for request in @contents.closed {
          <li>
            <JobMark symbol={request.symbol}/>
            <div>
              <strong>"{request.job} · {request.tree}"</strong>
              <small>
                "{request.asker} asked on {wording.day(request.asked_on, @contents.today)}"
              </small>
              <Reply request={request}/>
            </div>
            <StageBadge stage={request.stage}/>
          </li>
        }
      </ul>
    </section>
  }
}
