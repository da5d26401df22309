// Weeks of dates, from Monday to Sunday.
import locale
import time { Date }

// `day` draws what's on each date from `first` through `last`.
pub view Calendar(label: Str, first: Date, last: Date, today: Date, day: view(Date)) {
  <div class="calendar">
    <div class="weekdays" aria-hidden="true">
      for weekday in 1..=7 { <span>{locale.weekday_name(weekday, short: true)}</span> }
    </div>
    <ol aria-label={label}>
      for date in first.through(last) key date {
        <li style.--weekday="{date.weekday()}" aria-current={if date == today { "date" }}>
          <time datetime="{date}">
            if date == first or date.day == 1 { "{short_date(date)}" } else { "{date.day}" }
          </time>
          day(date)
        </li>
      }
    </ol>
  </div>
}

pub fn short_date(date: Date) -> Text { locale.date(date, :month_and_day) }

pub fn date_span(first: Date, last: Date) -> Text {
  if first == last { return locale.date(first) }
  from = if first.year == last.year { short_date(first) } else { locale.date(first) }
  "{from} – {locale.date(last)}"
}
