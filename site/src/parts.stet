// Small views that several screens use.
import widgets/dialog

// An input and its label. If what's typed is refused, Stet puts the reason after the label, inside
// the div.
pub view Field(label: Str, ...input) {<div><label>{label} <input .../></label></div>}

// A stray click outside doesn't close this, since that would lose what has been typed.
pub view FormDialog(title: Str, on.close, children: view()) {
  <dialog.AlertDialog class="form-dialog" aria-label={title} on.close={on.close()}>
    <h2>{title}</h2>
    children()
  </dialog.AlertDialog>
}

pub view DialogButtons(accept: Str, on.cancel) {
  <footer>
    <button type="button" on.click={on.cancel()}>"Cancel"</button>
    <button class="primary">{accept}</button>
  </footer>
}
