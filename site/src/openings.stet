// When a block can next be picked, as a badge and as a calendar.
import icons { Icon }
import time { Date }
import ../../share/dates
import ../../src/picking { Opening }

const weeks_shown = 4

pub view OpeningBadge(opening: Opening, today: Date) {
  match opening.first_day {
    none => <span class="badge danger">"Wait not set"</span>
    some(day) if day == today => <span class="badge success">
      <Icon name={icons.check}/>"Pick now"
    </span>
    some(day) if day.year == today.year => <span class="badge warning">
      "From {dates.short(day)}"
    </span>
    some(day) => <span class="badge warning">"From {dates.long(day)}"</span>
  }
}

pub fn explain(opening: Opening) -> Text {
  cause = opening.cause else return "No waits are running"
  spray: Text = "{cause.product} on {dates.short(cause.sprayed_on)}"
  wait = cause.wait else return "No wait is set for {spray}"
  "{wait.with_noun("day", "days")} after {spray}"
}

pub view PickingCalendar(openings: [Opening], today: Date) {
  <section class="calendar">
    <header>
      <h2>"Next picking"</h2>
      <p class="legend muted"><i></i>"Can pick" <i class="closed"></i>"Must wait"</p>
    </header>
    if openings.is_empty() {
      <p class="empty">"No markets have been added yet."</p>
    } else {
      <div class="weeks" aria-hidden="true">
        for week in 0..weeks_shown {
          day = today.plus_days(week * 7) else continue
          <span>
            if week == 0 { "Today" } else { {dates.short(day)} }
          </span>
        }
      </div>
      <ul>
        for opening in openings { <MarketDays opening={opening} today={today}/> }
      </ul>
    }
  </section>
}

view MarketDays(opening: Opening, today: Date) {
  live days_to_wait =
    opening.first_day.map(day => time.days_between(today, day)) else (weeks_shown * 7)

  <li>
    <div class="two-lines"><strong>{opening.market}</strong><small>{explain(opening)}</small></div>
    <OpeningBadge opening={opening} today={today}/>
    <div class="days" aria-hidden="true">
      for day in 0..weeks_shown * 7 { <i class.closed={day < @days_to_wait}></i> }
    </div>
  </li>
}
