// The dialog that names a new kicker, or renames one.
import widgets/dialog
import ./rules/club { Kicker, longest_name }
import ./rules/names { NameProblem }
import ./state/diary
import ./state/store

type Request = add | rename(Kicker)

var request: Request? = none

pub fn ask_for_new_kicker() { @request = :add }

pub fn ask_to_rename(kicker: Kicker) { @request = :rename(kicker) }

pub view NameDialog() {
  if @request is some(asked) {
    <dialog.Dialog aria-labelledby="naming" on.close={@request = none}>
      <NameForm asked={asked}/>
    </dialog.Dialog>
  }
}

view NameForm(asked: Request) {
  var typed: Text = if asked is :rename(kicker) { kicker.name } else { "" }
  var problem: NameProblem? = none

  fn submit() {
    save(asked, @typed) catch refusal {
      @problem = refusal
      return
    }

    @request = none
  }

  <form on.submit={submit()}>
    <h2 id="naming">
      if asked is :rename(kicker) { "Rename {kicker.name}" } else { "Add a kicker" }
    </h2>
    <label>
      "Name"
      <input autofocus autocomplete="off" value={edit @typed} on.input={@problem = none}/>
    </label>
    if @problem is some(refusal) { <p class="danger" role="alert">{explain(refusal)}</p> }
    if store.is_sample {
      <p class="muted">"Your first kicker takes the place of the sample club."</p>
    }
    <footer>
      <button type="button" on.click={@request = none}>"Cancel"</button>
      <button class="primary">"Save"</button>
    </footer>
  </form>
}

fn save(asked: Request, typed: Str) {
  match asked {
    :add => diary.choose(store.add_kicker(typed))
    :rename(kicker) => store.rename_kicker(kicker.id, typed)
  }
}

fn explain(problem: NameProblem) -> Text {
  match problem {
    :blank => "Give the kicker a name."
    :too_long => "A name can have up to {longest_name} characters."
    :taken => "The club already has a kicker with that name."
  }
}
