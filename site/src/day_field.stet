// The Record form's Day, which follows today until someone changes it.
import time { Date }
import ./layout { Field }

// `shown` is none while the field is blank. A day that was chosen stays, even if it was today.
pub data Day { shown: Date?, is_chosen: Bool = false }

pub view DayField(today: Date, edit day: Day) {
  task follow_today {
    run while not @day.is_chosen
    restart on today

    @day.shown = today
  }

  <Field
    label="Day"
    name="day"
    type="date"
    value={edit @day.shown}
    on.input={@day.is_chosen = true}
    required
  />
}
