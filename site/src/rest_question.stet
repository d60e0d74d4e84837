// What the Record form says and asks about a tree's rests.
import time { Date }
import ../../src/outlook { Outlook }

// What a helper chooses to do about a rest.
pub type Choice = ask | report

// `approved` has the entries whose rests the owner has ticked. If another rest begins, her tick no
// longer fits.
pub view RestQuestion(
  outlook: Outlook,
  today: Date,
  edit choice: Choice?,
  edit approved: List<Int>,
) {
  match outlook.hurdle {
    :no_rest if outlook.will_be_marked => <p class="alert warning">
      "This tree is resting now, so the owner will be told. The entry will be marked “Recorded during a rest”."
    </p>
    :no_rest => {}
    :has_leave => <p class="alert success">"The owner has given you leave to do this."</p>
    :own_approval => <OwnersTick clashes={clash_numbers(outlook)} approved={edit @approved}/>
    :owners_approval => <HelpersChoice may_ask={outlook.day == today} choice={edit @choice}/>
  }
  if @choice is some(:ask) and outlook.hurdle is not :owners_approval {
    <p class="alert">"There's no need to ask now. Record the work once it's done."</p>
    <div><button type="button" on.click={@choice = none}>"It's done"</button></div>
  }
}

pub fn clash_numbers(outlook: Outlook) -> List<Int> { outlook.clashes.map(entry => entry.number) }

view OwnersTick(clashes: List<Int>, edit approved: List<Int>) {
  <label>
    <input
      type="checkbox"
      checked={@approved == clashes}
      on.change={@approved = if checked { clashes } else { [] }}
    />
    "I approve this work during the rest"
  </label>
}

// It's too late to ask about a day that has passed.
view HelpersChoice(may_ask: Bool, edit choice: Choice?) {
  <fieldset>
    <legend>"Only the owner can approve work during a rest"</legend>
    if may_ask {
      <label>
        <input type="radio" name="choice" checked={@choice == :ask} on.change={@choice = :ask}/>
        "I haven't done it yet, so ask her first"
      </label>
    }
    <label>
      <input type="radio" name="choice" checked={@choice == :report} on.change={@choice = :report}/>
      "It's already done, so report it to her"
    </label>
  </fieldset>
}
