// A field for picking one of some kinds of kick.
import ./rules/kind { Kind }

pub view KindSelect(kind: Kind, kinds: [Kind] = Kind.all, on.pick: Kind, ...select) {
  <select value={kind} on.change={on.pick(value)} ...>
    for choice in kinds { <option value={choice.name}>{choice.label}</option> }
  </select>
}
