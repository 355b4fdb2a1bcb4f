// When the open kicker is removed, or goes with the sample, someone else is shown in their place.
import widgets/toasts
import ../rules/club { Kicker }
import ./store

// How often that has happened.
pub var count = 0

// The open kicker and whether they're the sample's, kept to say who it was once they've gone.
var last_shown: (Kicker, Bool)? = none

pub fn remember(shown: Kicker) { @last_shown = (shown, store.is_sample) }

// It takes a notice only if another tab did it. That stays, since this tab may not be looked at for
// some time.
pub fn report(moved_to: Kicker) {
  @count += 1
  (lost, was_sample) = @last_shown else return
  if not store.were_kickers_changed_elsewhere { return }
  cause = if was_sample { "The sample was replaced" } else { "{lost.name} was removed" }
  toasts.show(
    "{cause} in another tab, so this one moved to {moved_to.name}.",
    kind: :warning,
    duration: 0s,
  )
}
