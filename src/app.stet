// The state of the interface, and what the curator can do to it. Nothing here knows about keys or
// the screen.
import ./form { Form }
import ./restoration { Restoration }

pub data App { work: Restoration = Restoration {}, form: Form? = none, save_problem: Text? = none }

// Does what the open form asks. It fails with a Mistake if one of the fields has to be corrected.
pub fn App.submit(edit self, filled: Form) {
  match filled.purpose {
    :add_piece => {
      number = @work.tray.add_piece(filled.shape())

      // A spill has many pieces, so the form stays open for the next.
      @form = Form { ..form.new_piece(), note: "Added piece {number}. Write that number on it." }
    }
  }
}
