// Parts that the forms share.
import icons { Icon }
import router
import widgets/dialog

// A dialog that asks before Escape, a reload or its Done button loses what has been entered.
pub view FormDialog(
  label: Str,
  is_unsaved: Bool,
  question: Str = "Leave without saving?",
  has_done_button: Bool = false,
  on.close,
  children: view(),
) {
  task guard_reload {
    run while is_unsaved

    await router.ask_before_leaving(question)
  }

  action leave() {
    skip if running

    if not is_unsaved or await dialog.confirm(question, accept: "Leave", decline: "Stay") {
      await on.close()
    }
  }

  <dialog.AlertDialog aria-label={label} on.close={leave()}>
    children()
    if has_done_button {
      <footer class="dialog-buttons"><button on.click={leave()}>"Done"</button></footer>
    }
  </dialog.AlertDialog>
}

pub view IconButton(icon: icons.Drawing, verb: Str, subject: Str, on.click) {
  <button
    type="button"
    class="ghost icon"
    aria-label="{verb} {subject}"
    data-tip={verb}
    on.click={on.click()}
  >
    <Icon name={icon}/>
  </button>
}

pub view Problem(message: Text?) {
  if message is some(text) { <p class="problem" role="alert">{text}</p> }
}

// The problem is shown beside the buttons, where it's in view however far the form has scrolled.
pub view FormButtons(submit: Str, problem: Text?, on.cancel) {
  <footer class="dialog-buttons">
    <Problem message={problem}/>
    <button type="button" on.click={on.cancel()}>"Cancel"</button>
    <button class="primary">{submit}</button>
  </footer>
}
