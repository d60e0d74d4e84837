// The fields for a job's months, rest and frequency, and for a tree's own. A tree's are optional,
// so their drafts have other types, and each form ties these fields to its draft itself.
import ../../share/seasons

// `box` draws the checkbox for one month.
pub view MonthsField(box: view(Int)) {
  <fieldset>
    <legend>"Months that suit it"</legend>
    <div class="choices months">
      for month in 1..=12 {
        <label>box(month) {seasons.short_name(month)}</label>
      }
    </div>
  </fieldset>
}

pub view RestField(...input) {
  <div>
    <label>
      "Days of rest afterward"
      <input aria-label="Days of rest afterward" inputmode="numeric" required .../>
      <small>
        "Enter 0 for no rest. A change here doesn't affect rests that have already begun."
      </small>
    </label>
  </div>
}

// `children` is the field for the count, if the chosen frequency has one.
pub view FrequencyField(children: view(), ...select) {
  <div class="pairs">
    <div>
      <label>
        "How often"
        <select ...>
          <option value="any_time">"Any time"</option>
          <option value="days">"Every so many days"</option>
          <option value="years">"Every so many years"</option>
        </select>
      </label>
    </div>
    children()
  </div>
}

pub view CountField(unit: Str, ...input) {
  <div><label>"{unit} between" <input inputmode="numeric" required .../></label></div>
}
