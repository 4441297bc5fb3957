// Pieces of forms. A refused form is shown again with what was typed, and says what's wrong.
import error
import markup

// Returns what to tell the person whose form failed. Any other failure isn't theirs to mend, so
// it's passed on.
pub fn refusal(failure: error.Error) -> Text {
  if not failure.status is 400 | 401 | 403 | 409 { fail failure }

  // The accounts library gives these as bare codes. A new password's 400 has words of its own.
  match failure.client_code() {
    "bad_password" if failure.status == 401 => "That name or password is wrong."
    "bad_password" if failure.status == 403 => "That isn't your current password."
    "bad_name" => "Enter a short name, with no slash."
    "taken" => "Another clerk has that name."
    else => failure.public_message()
  }
}

pub fn alert(problem: Str?) -> Html {
  if problem is some(text) { "<p class='alert' role='alert'>{text}</p>" } else { "" }
}
