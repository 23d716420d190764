// The pieces that forms share.
import messages
import widgets/dialog

table Say | text: Literal? {
  cancel  | `Cancel`
}

Say is translated

// An input and its label. If what's typed is refused, Stet puts the reason after the label, inside
// the div.
pub view Field(label: Str, ...input) {<div><label>{label} <input .../></label></div>}

pub view CancelButton(...button) {<button type="button" ...>{say(:cancel)}</button>}

// A stray tap outside doesn't close it.
pub view FormDialog(title: Str, on.close, children: view()) {
  <dialog.AlertDialog aria-label={title} on.close={on.close()}>
    <div class="stack"><h2>{title}</h2>children()</div>
  </dialog.AlertDialog>
}

// The id for a row that's added to a form's list. Two devices' edits are merged by these, so
// counting up would give two new rows the same one. A JSON number holds it exactly.
pub fn new_row_id() -> Int { Random.below(1 << 50) }
