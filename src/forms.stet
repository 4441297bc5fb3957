// Pieces of forms. A refused form is shown again with what was typed, and says what's wrong.
import error
import markup

// Returns what to tell the person whose form failed. Any other failure isn't theirs to mend, so
// it's passed on.
pub fn refusal(failure: error.Error) -> Text {
  if not failure.status is 400 | 401 | 403 | 409 { fail failure }
  failure.public_message()
}

pub fn alert(problem: Str?) -> Html {
  if problem is some(text) { "<p class='alert' role='alert'>{text}</p>" } else { "" }
}
