// The requests that a change would give another trip or reason, shown before it's saved.
import messages
import ../../share/effect { Effect }
import ./request_labels { child_and_kind }
import ./verdict { status_of, summary }

table Say                  | text: Literal? {
  would_change(count: Int) | `{count, plural, =0 {No request would change.} one {# request would change:} other {# requests would change:}}`
}

Say is translated

pub view EffectList(effects: List<Effect>) {
  <p>{say(:would_change(effects.size))}</p>
  <ul class="list">
    for effect in effects {
      <li>
        <div class="uncut">
          <strong>{child_and_kind(effect.child, effect.kind)}</strong>
          <small><del>{summary(effect.was)}</del></small>
          <span class={status_of(effect.now).tone}>{summary(effect.now)}</span>
        </div>
      </li>
    }
  </ul>
}
