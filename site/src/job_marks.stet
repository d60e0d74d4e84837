// The picture that marks a job, and the strip that shows its months.
import icons { Icon }
import time
import ../../share/seasons
import ../../share/seasons { Season }
import ../../src/jobs { Symbol }

table drawing_of(symbol: Symbol) -> icons.Drawing {
  :scissors => icons.scissors
  :shovel   => icons.shovel
  :wire     => icons.spool
  :leaf     => icons.leaf
  :sprout   => icons.sprout
  :water    => icons.droplets
}

pub view JobMark(symbol: Symbol) {
  <span class="job-mark tint-{symbol.name}"><Icon name={drawing_of(symbol)}/></span>
}

pub view JobLabel(name: Str, symbol: Symbol) {
  <span class="labeled tint-{symbol.name}"><Icon name={drawing_of(symbol)}/>{name}</span>
}

// The season is always given in words beside this, so screen readers skip it.
pub view MonthStrip(season: Season, symbol: Symbol) {
  <div class="month-strip tint-{symbol.name}" aria-hidden="true">
    for month in 1..=12 {
      <span class.suits={season.has(time.Month(month))}>
        {seasons.short_name(month).first_bytes(1)}
      </span>
    }
  </div>
}
