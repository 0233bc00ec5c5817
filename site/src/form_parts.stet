// What the forms share.
import widgets/dialog

// An input and its label. If what's typed is refused, Stet puts the reason after the label, inside
// the div.
pub view Field(label: Str, ...input) {<div><label>{label} <input .../></label></div>}

pub view FormDialog(heading: Str, children: view(), on.close) {
  <dialog.Dialog aria-label={heading} on.close={on.close()}>
    <div class="stack">
      <h2>{heading}</h2>
      children()
    </div>
  </dialog.Dialog>
}

pub view FormButtons(accept: Str, on.cancel) {
  <footer>
    <button type="button" on.click={on.cancel()}>"Cancel"</button>
    <button class="primary">{accept}</button>
  </footer>
}
