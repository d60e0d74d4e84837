// What the garden's Done button does, and what the person is told of it.
import calls { CallError }
import router
import widgets/toasts
import ../../share/refusals
import ../../src/recording { Warned }
import ./trying_again

// `what` reads as "Feeding on Old Pine".
pub data Tick { tree_id: Text, job_id: Text, what: Text }

var tree_to_open: Text? = none

pub fn tap(tick: Tick, warned: Warned) {
  if tick_off.running_for(tick) {
    trying_again.join_waiting_save(tick.tree_id, tick.job_id)
  } else {
    tick_off(tick, warned)
  }
}

pub action tick_off(tick: Tick, warned: Warned) {
  skip if running for tick

  // An earlier message mustn't be taken for this tap's answer.
  tell_recorded.stop()
  tell_failed.stop_for(tick)

  await trying_again.save(tick.tree_id, tick.job_id, is_for_today: true, () => {
    await Server.recording.record_today(tick.tree_id, tick.job_id, warned)
  }) catch error {
    tell_failed(tick, error)
    return
  }

  tell_recorded(tick)
}

// Each message replaces the last, or a bench of trees would bury a phone's screen in them.
pub action tell_recorded(tick: Tick) {
  restart if running

  await show(tick.tree_id, "Recorded {tick.what}.", :success, 10s)
}

// This stays, since a failure can come half a minute later, when they're at another tree.
action tell_failed(tick: Tick, error: CallError) {
  restart if running for tick

  text = if error.kind is :uncertain {
    "{tick.what} may not have been saved, since no answer came. Look in the tree's journal."
  } else {
    "{tick.what} wasn't saved. {refusals.reason_in(error.message)}"
  }

  await show(tick.tree_id, text, :error, 0s)
}

fn show(tree_id: Text, text: Text, kind: toasts.Kind, duration: Duration) {
  if await toasts.show_with_button(text, "Open the tree", kind: kind, duration: duration) {
    @tree_to_open = tree_id
  }
}

// A message outlasts the garden's screen, and the router ignores code that began on a screen that
// has been left. A task belongs to none.
task open_tree {
  restart on @tree_to_open

  tree_id = @tree_to_open else return
  router.push("/trees/{tree_id}")
  @tree_to_open = none
}
