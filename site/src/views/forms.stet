// Parts that the forms share.
import icons { Icon }

pub view IconButton(icon: icons.Drawing, verb: Str, subject: Str, on.click) {
  <button
    type="button"
    class="ghost icon"
    aria-label="{verb} {subject}"
    data-tip={verb}
    on.click={on.click()}
  >
    <Icon name={icon}/>
  </button>
}

pub view Problem(message: Text?) {
  if message is some(text) { <p class="problem" role="alert">{text}</p> }
}

// The problem is shown beside the buttons, where it's in view however far the form has scrolled.
pub view FormButtons(submit: Str, problem: Text?, on.cancel) {
  <footer class="dialog-buttons">
    <Problem message={problem}/>
    <button type="button" on.click={on.cancel()}>"Cancel"</button>
    <button class="primary">{submit}</button>
  </footer>
}
