// The spots for the chosen kicker's next practice, on a map and as a card to take out.
import icons { Icon }
import ../drawings/oval { Oval }
import ../drawings/overlays { ZoneLegend, ZoneShape }
import ../kind_select { ShownKind, kind_picker }
import ../layout { Heading, Layout }
import ../rules/card { Card, Move, is_movable }
import ../rules/ground { Spot, whole }
import ../rules/practice { Drill, Purpose, kicks_a_drill }
import ../rules/profile { Profile }
import ../rules/territory { Zone }
import ../state/diary
import ../state/kind_choice
import ../state/plans { Plan }
import ../words
import ./kick_pad

pub view PracticeScreen() at "/practice" in Layout {
  live picker = kind_picker(plans.kinds, starts_on: plans.kind_in_use)
  live kind = @picker.kind else diary.main_kind
  live plan = plans.plan_for(@kind)
  live card = @plan.card

  // This is separate so that moving a spot doesn't learn the kicker afresh.
  live planned_from = @plan.planned_from
  live learned = Profile.learn(@planned_from)

  // The screen stays on this plan, even if the main kind then changes.
  fn hold(card: Card) {
    plans.hold(Plan { ..@plan, card })
    @picker.pick(@kind)
  }

  fn start_logging(spot: Spot) {
    hold(@card)

    // A newcomer's plan is "Not recorded" only for want of kicks. Choosing that at each spot would
    // undo the kind that they've chosen on Log, so such a plan leaves the choice alone.
    if @kind != :unrecorded { kind_choice.choose(@kind) }
    kick_pad.line_up(spot)
  }

  <Heading title="Practice">
    "{@card.drills.size} spots for {diary.kicker.name}, with {kicks_a_drill} kicks from each."
  </Heading>
  if not diary.kinds.is_empty() {
    <ShownKind kind={@kind} kinds={plans.kinds} on.pick={@picker.pick(value)}/>
  }
  <div class="spread">
    <figure class="frame">
      <Oval id="ground" role="img" aria-label="The practice spots, numbered as in the list">
        for zone in Zone.all { <ZoneShape profile={@learned} zone={zone}/> }
        for i, drill in @card.drills {
          <g class="cone" transform="translate({drill.spot.across} {drill.spot.out})">
            <circle r="19"/>
            <text dy="0.35em">"{i + 1}"</text>
          </g>
        }
      </Oval>
      <figcaption>
        <ZoneLegend/>
        <button class="small dark" on.click={Window.print()}>
          <Icon name={icons.printer}/>"Print"
        </button>
      </figcaption>
    </figure>
    <div class="stack">
      <ol class="card drills">
        for i, drill in @card.drills {
          <DrillRow
            number={i + 1}
            drill={drill}
            profile={@learned}
            on.log={start_logging(drill.spot)}
          >
            if is_movable(drill) {
              <Moves card={@card} at={i} on.move={hold(@card.moved(i, value))}/>
            }
          </DrillRow>
        }
      </ol>
      if plans.can_renew(@plan) {
        <p class="row muted held">
          "These spots stay put while you log them."
          <button class="small" on.click={plans.renew(@kind)}>"Plan the next practice"</button>
        </p>
      }
    </div>
  </div>
}

view DrillRow(number: Int, drill: Drill, profile: Profile, children: view(), on.log) {
  <li>
    <span class="numeral" aria-hidden="true">"{number}"</span>
    <hgroup><h2>{title(drill.purpose)}</h2><strong>{words.spot(drill.spot)}</strong></hgroup>
    <p class="muted">"{reason(drill, profile)} {target(drill, profile)}"</p>
    <a class="button small" href="/" aria-label="Log from spot {number}" on.click={on.log()}>
      "Log"
    </a>
    children()
  </li>
}

view Moves(card: Card, at: Int, on.move: Move) {
  <div class="moves">
    for move in Move.all {
      <button
        class="small"
        aria-label="{move.label}, spot {at + 1}"
        disabled={not card.can_move(at, move)}
        on.click={on.move(move)}
      >
        {move.label}
      </button>
    }
    for move in Move.all {
      if card.in_the_way(at, move) is some(other) {
        <small class="muted" role="status">"Any {move.name} would crowd spot {other + 1}."</small>
      }
    }
  </div>
}

table title(purpose: Purpose) -> Str {
  :groove     => "Find your line"
  :left_edge  => "Push out left"
  :right_edge => "Push out right"
  :stretch    => "Stretch the leg"
  :rematch    => "Unfinished business"
}

fn reason(drill: Drill, profile: Profile) -> Text {
  match drill.purpose {
    :groove if profile.aim.has_a_lean() =>
      "You drift {words.side(profile.aim.drift)}, so {correction(drill.spot, profile)}."
    :groove => "Settle into your routine from straight in front."
    :left_edge | :right_edge => "This is your least practised angle on that side."
    :stretch if profile.range.beyond == :mostly_short =>
      "Your kicks start to drop short at {profile.range.metres} m."
    :stretch if profile.range.is_limit() => "Your range is {profile.range.metres} m so far."
    :stretch => "You haven't found your limit yet."
    :rematch => "You missed from here lately, and would usually kick it."
  }
}

fn correction(from: Spot, profile: Profile) -> Text {
  offset = profile.aim.drift_at(from.distance())
  "aim {words.metres(offset)} {words.side(-offset)} of the middle"
}

// The target is one goal more than the kicker would usually get, where there's room for it.
fn target(drill: Drill, profile: Profile) -> Text {
  if drill.purpose == :stretch { return "Try to make the distance {kicks_a_drill / 2} times." }
  if profile.is_untried(drill.spot) { return "See how many you get." }
  usual = whole(F64(kicks_a_drill) * profile.chance_of_goal(drill.spot))
  "Try for {min(usual + 1, kicks_a_drill).with_noun("goal", "goals")}."
}
