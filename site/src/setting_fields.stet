// The fields for a job's months, rest and frequency.
import editing { Draft }
import ../../share/frequencies { Frequency }
import ../../share/seasons
import ../../share/seasons { Season }
import ../../src/jobs { RestDays }
import ./layout { Field }

pub view MonthsField(edit months: Draft<Season>) {
  <fieldset>
    <legend>"Months that suit it"</legend>
    <div class="choices months">
      for month in 1..=12 {
        <label>
          <input type="checkbox" value={month} checked={edit @months}/>
          {seasons.short_name(month)}
        </label>
      }
    </div>
  </fieldset>
}

pub view RestField(edit days: Draft<RestDays>) {
  <div>
    <label>
      "Days of rest afterward"
      <input aria-label="Days of rest afterward" inputmode="numeric" value={edit @days} required/>
      <small>
        "Enter 0 for no rest. A change here doesn't affect rests that have already begun."
      </small>
    </label>
  </div>
}

pub view FrequencyField(edit frequency: Draft<Frequency>) {
  <div class="pairs">
    <div>
      <label>
        "How often"
        <select value={edit @frequency}>
          <option value="any_time">"Any time"</option>
          <option value="days">"Every so many days"</option>
          <option value="years">"Every so many years"</option>
        </select>
      </label>
    </div>
    if @frequency.days.is_on() {
      <Field label="Days between" inputmode="numeric" value={edit @frequency.days} required/>
    } else if @frequency.years.is_on() {
      <Field label="Years between" inputmode="numeric" value={edit @frequency.years} required/>
    }
  </div>
}
