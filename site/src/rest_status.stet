// Says whether a tree is resting, and how far through its rest it is.
import icons { Icon }
import time
import ../../src/plans { TreePlan }
import ./wording

pub view RestStatus(plan: TreePlan) {
  if plan.rest is some(rest) {
    left = time.days_between(plan.today, rest.rest_end)
    length = time.days_between(rest.day, rest.rest_end)
    <div class="rest-status">
      <p class="resting">
        <Icon name={icons.moon}/>
        <strong>"Resting until {wording.day(rest.rest_end, plan.today)}"</strong>
        <small>"{wording.days(left)} left"</small>
      </p>
      <progress aria-label="Days rested" max={length} value={length - left}></progress>
    </div>
  } else {
    <div class="rest-status">
      <p class="rested"><Icon name={icons.sun}/><strong>"Rested and ready"</strong></p>
    </div>
  }
}
