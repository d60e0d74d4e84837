// A card for each request or report that's still open, with the buttons for whoever may act on it.
import calls
import time { Date }
import ../../src/inbox { Inbox, ListedRequest, OpenRequest, Report }
import ../../src/jobs { Symbol }
import ../../src/recording
import ../../src/requests { Note, Stage }
import ./consequences { Clashes, Delays, TooSoonWarning }
import ./job_marks { JobMark }
import ./wording

// With a `tree_id`, this has only the cards that are about that tree.
pub view ApprovalCards(inbox: Inbox, tree_id: Text? = none) {
  live reports = inbox.reports.filter(it => tree_id is none or tree_id == it.tree_id)
  live open = inbox.open.filter(it => tree_id is none or tree_id == it.request.tree_id)

  if not (@reports.is_empty() and @open.is_empty()) {
    <div class="approvals">
      for report in @reports key (report.tree_id, report.entry.number) {
        <ReportCard report={report} may_answer={inbox.may_answer} today={inbox.today}/>
      }
      for item in @open key item.request.id {
        <RequestCard item={item} may_answer={inbox.may_answer} today={inbox.today}/>
      }
    </div>
  }
}

view ReportCard(report: Report, may_answer: Bool, today: Date) {
  live entry = report.entry

  <article class="card stack approval">
    <Heading
      job={@entry.job}
      symbol={@entry.symbol}
      tree={report.tree}
      tree_id={report.tree_id}
      byline="{@entry.author} did this on {wording.day(@entry.day, today)}"
    >
      <span class="badge warning end">"Already done"</span>
    </Heading>
    if not @entry.note.is_blank() { <blockquote class="written">{@entry.note}</blockquote> }
    <Clashes clashes={report.clashes} day={@entry.day} today={today}/>
    if may_answer {
      <p class="muted">
        "Its rest counts either way. If it never happened, cross it out in the tree's journal."
      </p>
      <footer class="row">
        <button
          class="primary"
          on.click={await Server.recording.answer_report(report.tree_id, @entry.number, true)}
        >
          "Approve"
        </button>
        <button
          on.click={await Server.recording.answer_report(report.tree_id, @entry.number, false)}
        >
          "Don't approve"
        </button>
      </footer>
    }
  </article>
}

view RequestCard(item: OpenRequest, may_answer: Bool, today: Date) {
  live request = item.request

  <article class="card stack approval">
    <Heading
      job={@request.job}
      symbol={@request.symbol}
      tree={@request.tree}
      tree_id={@request.tree_id}
      byline="{@request.asker} asked on {wording.day(@request.asked_on, today)}"
    >
      <StageBadge stage={@request.stage}/>
    </Heading>
    if not @request.reason.is_blank() { <blockquote class="written">{@request.reason}</blockquote> }
    if @request.stage is not :approved {
      <Clashes clashes={item.outlook.clashes} day={today} today={today}/>
    }
    <TooSoonWarning too_soon={item.outlook.too_soon}/>
    <Delays delays={item.outlook.delays} today={today} cause="Doing this today"/>
    <Reply request={@request}/>
    if @request.is_mine and @request.stage is :approved {
      <p>"Go ahead, and record it on the tree's page when it's done."</p>
    }
    if @request.stage is :on_hold {
      <p>"The owner has put this job or this tree aside, so wait unless she brings it back."</p>
    }
    if @request.stage is :overtaken {
      <p>"Another rest has begun since this was approved, so it has to be asked again."</p>
    }
    if may_answer and @request.stage is :waiting {
      <AnswerForm item={item}/>
    } else if @request.may_withdraw {
      <footer class="row">
        <button class="small" on.click={await Server.requests.withdraw(@request.id)}>
          if @request.is_mine { "Withdraw my request" } else { "Take back my approval" }
        </button>
      </footer>
    }
  </article>
}

type Answer = approve | decline

// If a rest begins while she's reading, her first Approve is stopped, and she's told why.
view AnswerForm(item: OpenRequest) {
  live decision = calls.deciding_on(item.outlook.clashes.map(entry => entry.number))

  fn send(answer: Answer, reply: Note) {
    match answer {
      :approve => await Server.requests.approve(item.request.id, @decision.seen, reply)
      :decline => await Server.requests.decline(item.request.id, reply)
    }
  }

  <form key={item.request.id} on.submit={await send(form)}>
    // Enter in a one-line field would press Approve, whatever had been typed.
    <textarea
      name="reply"
      rows="1"
      aria-label="Reply"
      placeholder="A word for {item.request.asker}, if you like"
    ></textarea>
    <div class="row">
      <button class="primary" name="answer" value="approve">"Approve"</button>
      <button name="answer" value="decline">"Decline"</button>
    </div>
  </form>
}

view Heading(job: Str, symbol: Symbol, tree: Str, tree_id: Str, byline: Str, children: view()) {
  <header class="row">
    <JobMark symbol={symbol}/>
    <hgroup><h3>"{job} · " <a href="/trees/{tree_id}">{tree}</a></h3><p>{byline}</p></hgroup>
    children()
  </header>
}

pub view Reply(request: ListedRequest) {
  if not request.reply.is_blank() {
    <p class="written"><span class="muted">"The owner: "</span>{request.reply}</p>
  }
}

pub view StageBadge(stage: Stage) {
  match stage {
    :waiting => <span class="badge warning end">"Waiting for the owner"</span>
    :approved => <span class="badge success end">"Approved"</span>
    :on_hold => <span class="badge warning end">"On hold"</span>
    :overtaken => <span class="badge danger end">"No longer approved"</span>
    :declined => <span class="badge danger end">"Declined"</span>
    :withdrawn => <span class="badge end">"Withdrawn"</span>
    :done => <span class="badge success end">"Approved and done"</span>
    :lapsed => <span class="badge end">"The rest has ended"</span>
  }
}
