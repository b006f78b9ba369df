// The dialog in which the registrar gives a family a new deadline, or a new last day.
import time
import widgets/dialog
import ./layout { Field }

// `noun` is what the date is called. The caller's `on.submit` reads it from the field `name`.
pub view NewDateDialog(
  noun: Str,
  family_name: Str,
  label: Str,
  name: HtmlName,
  saved: time.Date,
  on.close,
  ...form,
) {
  <dialog.Dialog aria-label="Move the {noun}" on.close={on.close()}>
    <form ...>
      <h2>"A new {noun} for {family_name}"</h2>
      <Field label={label} name={name} type="date" value="{saved}" required/>
      <footer>
        <button class="primary">"Save"</button>
        <button type="button" on.click={on.close()}>"Cancel"</button>
      </footer>
    </form>
  </dialog.Dialog>
}
