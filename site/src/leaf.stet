import locale
import time { Date }

// A leaf from a wall calendar. It's only a picture, so write the day out beside it.
pub view Leaf(day: Date) {
  <span class="leaf" aria-hidden="true">
    <span>{locale.date(day, :short_month)}</span>
    <b>"{day.day}"</b>
  </span>
}
