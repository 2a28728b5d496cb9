// The week round the day that's shown, with ways to reach any other.
import icons { Icon }
import locale
import router
import time

pub view DayPicker(shown: time.Date, today: time.Date) {
  <nav class="day-picker" aria-label="Days">
    <div class="week">
      if shown.plus_days(-7) is some(date) {
        <a class="step" href="/?day={date}" aria-label="A week earlier">
          <Icon name={icons.chevron_left}/>
        </a>
      }
      for date in week_of(shown) key date {
        <a
          href="/?day={date}"
          class.is-today={date == today}
          aria-label={locale.date(date, :full)}
          aria-current={if date == shown { "date" }}
        >
          <small>
            if date == today { "Today" } else { {locale.date(date, :short_weekday)} }
          </small>
          "{date.day}"
        </a>
      }
      if shown.plus_days(7) is some(date) {
        <a class="step" href="/?day={date}" aria-label="A week later">
          <Icon name={icons.chevron_right}/>
        </a>
      }
    </div>
    <input
      type="date"
      aria-label="Go to a date"
      value={shown}
      on.change={router.replace("/?day={value}")}
    />
    if not week_of(shown).has(today) { <a class="button" href="/">"Back to today"</a> }
  </nav>
}

fn week_of(date: time.Date) -> List<time.Date> {
  [0, 1, 2, 3, 4, 5, 6].filter_map(days => date.plus_days(days + 1 - date.weekday()))
}

pub fn short_date(date: time.Date) -> Text {
  "{locale.date(date, :short_weekday)} {locale.date(date, :month_and_day)}"
}
