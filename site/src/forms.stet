// What several forms share.
import widgets/dialog
import ../../share/fields { Notes }
import ./layout { TextArea }

// Goes inside a form. It forgets what was typed, or that would be back when the form next opens.
pub view CancelButton(on.cancel) {
  <button
    type="button"
    on.click={
      form.reset()
      on.cancel()
    }
  >
    "Cancel"
  </button>
}

// Asks for a reason, and stays open if `on.send` is refused.
pub view ReasonDialog(
  title: Str,
  detail: Str,
  label: Str,
  hint: Str,
  accept: Str,
  is_destructive: Bool = false,
  on.send: Notes,
  on.close,
) {
  // The field is read by this parameter's name, which is also the one that a refusal gives.
  fn send(reason: Notes) { await on.send(reason) }

  <dialog.AlertDialog aria-label={title} on.close={on.close()}>
    <form
      on.submit={
        await send(form)
        form.reset()
        await on.close()
      }
    >
      <h2>{title}</h2>
      <p>{detail}</p>
      <TextArea label={label} hint={hint} class="long-field" name="reason" required/>
      <footer>
        <button class={if is_destructive { "danger" } else { "primary" }}>
          {accept}
        </button>
        <CancelButton on.cancel={on.close()}/>
      </footer>
    </form>
  </dialog.AlertDialog>
}
