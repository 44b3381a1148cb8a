// Parts that the forms share.

pub view Problem(message: Text?) {
  if message is some(text) { <p class="problem" role="alert">{text}</p> }
}

// The problem is shown beside the buttons, where it's in view however far the form has scrolled.
pub view FormButtons(submit: Str, problem: Text?, on.cancel) {
  <footer class="dialog-buttons">
    <Problem message={problem}/>
    <button type="button" on.click={on.cancel()}>"Cancel"</button>
    <button class="primary">{submit}</button>
  </footer>
}
