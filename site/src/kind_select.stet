// Fields for picking a kind of kick.
import ./rules/kind { Kind }
import ./state/diary

pub view KindSelect(kind: Kind, kinds: [Kind] = Kind.all, on.pick: Kind, ...select) {
  <select value={kind} on.change={on.pick(value)} ...>
    for choice in kinds { <option value={choice.name}>{choice.label}</option> }
  </select>
}

// The kind that has been picked for a screen to show. It starts afresh when the screen opens and
// when the kicker changes, and it's none for as long as it isn't among those offered.
pub helper kind_picker(offered: List<Kind>, starts_on: Kind? = none) {
  var picked = starts_on

  pub live kind = offered.first_where(it => @picked == it)

  pub fn pick(choice: Kind?) { @picked = choice }

  task start_afresh {
    restart on diary.kicker.id

    @picked = starts_on
  }
}

// Says which kind a screen is showing, and offers the others.
pub view ShownKind(kind: Kind, kinds: [Kind], on.pick: Kind) {
  <label class="kind-bar">
    "Showing"
    <KindSelect kind={kind} kinds={kinds} on.pick={on.pick(value)}/>
  </label>
}

// The same, for a screen that can also show them all.
pub view KindFilter(only: Kind?, on.pick: Kind?) {
  <label class="kind-bar">
    "Showing"
    <select value={only?.name else "all"} on.change={on.pick(Kind.from_name(value))}>
      <option value="all">"All kinds"</option>
      for kind in diary.kinds { <option value={kind.name}>{kind.label}</option> }
    </select>
  </label>
}
