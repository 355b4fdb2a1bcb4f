// The posts and the ground, on which kicks are tapped in.
import icons { Icon }
import time { Date }
import widgets/toasts
import ../drawings/oval { Oval, ground_point }
import ../drawings/overlays { Ball, Flight, GoalFace, OutcomeSymbol, ZoneShape }
import ../drawings/posts { Crossing, Posts, Scatter, Sight, Umpire, line_point }
import ../kind_select { KindSelect }
import ../rules/club { Entry }
import ../rules/ground { Spot, metre }
import ../rules/kick { Ending, Kick }
import ../rules/kind { Kind }
import ../rules/pad { Pad, Tap, point_of, target_at }
import ../rules/profile { credit }
import ../state/calendar
import ../state/diary
import ../state/kind_choice
import ../state/logging
import ../state/lost_kicker
import ../state/store
import ../words

const after_a_kick =
  "Tap the posts for another, or pick a new spot. Press Same spot first if it lands in play."

var pad = Pad.empty

// Where the mouse is, or where the arrow keys have got to.
var cursor: Ending? = none
var last_logged_id = ""

live pending: Tap? = @cursor.map(target => @pad.meaning_of(target))

pub live profile = diary.profile_of(kind_choice.kind)

// The spot to describe: the one that's chosen, or else one that's about to be.
pub live spot_in_view: Spot? = match (@pad, @pending) {
  (:empty | :kicked(_), some(:lines_up(spot))) => some(spot)
  else => @pad.spot()
}

pub fn line_up(spot: Spot) { (@pad, @cursor) = (:lined_up(spot), none) }

fn clear_spot() { (@pad, @cursor) = (:empty, none) }

// Otherwise the next tap would log one person's kick for another.
task clear_a_lost_kickers_spot {
  restart on lost_kicker.count

  clear_spot()
}

// With no day chosen, a kick goes on the day that it is now, which may not be the one last drawn.
fn tap(target: Ending, chosen_day: Date?) {
  calendar.refresh()
  day = chosen_day else calendar.today
  if day > calendar.today { return }
  match @pad.meaning_of(target) {
    :lines_up(spot) => line_up(spot)
    :logs(kick) => {
      @last_logged_id = logging.log(day, Kick { ..kick, kind: kind_choice.kind }).id
      (@pad, @cursor) = (:kicked(kick.from), none)
    }
    :needs_a_spot => toasts.show("First tap the ground where the kick was taken.")
    :over_the_fence => toasts.show("That's over the fence. Tap a spot on the ground.")
  }
}

fn click(event: PointerEvent, target: Ending, chosen_day: Date?) {
  // A double click is one kick, and not two.
  if event.click_count <= 1 { tap(target, chosen_day) }
}

fn hover(event: PointerEvent, target: Ending) {
  if not event.touch { @cursor = target }
}

fn ground_target(event: PointerEvent) -> Ending {
  (across, out) = ground_point(event)
  target_at(across, out)
}

// The keys start from the likeliest place for the next tap.
fn key_cursor() -> Ending {
  @cursor else match @pad {
    :empty => target_at(0, 30 * metre)
    :lined_up(_) => :crossed(0)
    :kicked(spot) => :fell(spot)
  }
}

fn press(event: KeyEvent, chosen_day: Date?) {
  (across, out) = point_of(key_cursor())

  // A post is narrower than a metre, so it takes the finest step to hit one.
  step = if event.shift { 5 * metre } else if event.alt { 1 } else { metre }
  match event.key {
    "ArrowLeft" => @cursor = target_at(across - step, out)
    "ArrowRight" => @cursor = target_at(across + step, out)
    "ArrowUp" => @cursor = target_at(across, out - step)
    "ArrowDown" => @cursor = target_at(across, out + step)
    "Enter" | " " => if not event.repeat { tap(key_cursor(), chosen_day) }
    "Escape" => clear_spot()
    else => kind_choice.choose(kind_for_key(event) else return)
  }

  event.prevent_default()
}

// The digits go in the order of the list. With another key held, they're the browser's.
fn kind_for_key(event: KeyEvent) -> Kind? {
  if event.ctrl or event.alt or event.meta { return none }
  Kind.all.get(try event.key.to_int())
}

fn undo(entry: Entry) {
  store.remove_entry(entry.id)
  line_up(entry.kick.from)
}

fn kick_again(event: PointerEvent, spot: Spot) {
  line_up(spot)

  // The keys go on from the pad. For a finger, moving the focus could scroll the ground away.
  if event.click_count == 0 { Window.focus("pad") }
}

pub view KickPad(chosen_day: Date?, entries: [Entry]) {
  live day = chosen_day else calendar.today
  live just_logged = if @pad is :kicked(_) {
    entries.first_where(it => it.id == @last_logged_id)
  } else {
    none
  }

  <div class="frame" class.closed={@day > calendar.today}>
    <Prompt day={@day} just_logged={@just_logged}/>
    <div
      id="pad"
      role="application"
      aria-label="Kick pad. Move with the arrow keys, farther with Shift or less far with Alt, and press Enter to tap. The keys 0 to 6 choose the kind of kick."
      tabindex="0"
      on.keydown={press(event, chosen_day)}
      on.pointerleave={@cursor = none}
    >
      <div
        role="presentation"
        on.click={click(event, :crossed(line_point(event)), chosen_day)}
        on.pointermove={hover(event, :crossed(line_point(event)))}
      >
        <CloseUp entries={entries} just_logged={@just_logged}/>
      </div>
      <div
        role="presentation"
        on.click={click(event, ground_target(event), chosen_day)}
        on.pointermove={hover(event, ground_target(event))}
      >
        <Ground entries={entries} just_logged={@just_logged}/>
      </div>
    </div>
    <Announcement/>
  </div>
}

pub view KindChoice() {
  <div class="choice dark">
    <label>
      "Kind of kick"
      <KindSelect kind={kind_choice.kind} on.pick={kind_choice.choose(value)}/>
    </label>
    <small class="wide-only">"Pad keys 0–6"</small>
    <span class="sr-only" aria-live="polite">{kind_choice.kind.label}</span>
  </div>
}

view Prompt(day: Date, just_logged: Entry?) {
  <div class="prompt dark">
    <p role="status">
      if day > calendar.today {
        <strong>"That day hasn't come yet. "</strong>
        <span>"Choose today or earlier."</span>
      } else if just_logged is some(entry) {
        <strong>
          "{entry.kick.outcome().label}, {words.credit(credit([entry.kick]))} against par. "
        </strong>
        <span>{after_a_kick}</span>
      } else if @pad is :lined_up(from) {
        <strong>"Where did it go from {words.spot(from)}? "</strong>
        <span>"Tap where it crossed the line, or the ground if it landed in play."</span>
      } else {
        <strong>"Where did you kick from? "</strong>
        <span>
          if @pad is :kicked(_) { {after_a_kick} } else { "Tap the spot on the ground." }
        </span>
      }
    </p>
    if @pad is :kicked(spot) and day <= calendar.today {
      <button class="small" on.click={kick_again(event, spot)}>"Same spot"</button>
    }
    if just_logged is some(entry) {
      <button class="small" on.click={undo(entry)}><Icon name={icons.undo_2}/>"Undo"</button>
    } else if @pad is :lined_up(_) {
      <button class="small" on.click={@pad = :empty}>"Change spot"</button>
    }
  </div>
}

view CloseUp(entries: [Entry], just_logged: Entry?) {
  <Posts id="posts" role="img" aria-label="The posts, close up">
    if @spot_in_view is some(from) { <Scatter profile={@profile} from={from}/> }
    for i, entry in entries {
      if entry.kick.ending is :crossed(across) {
        <Crossing across={across} outcome={entry.kick.outcome()} number={i}/>
      }
    }
    if just_logged is some(entry) { <Umpire key={entry.id} outcome={entry.kick.outcome()}/> }
    if @pending is some(:logs(kick)) and kick.ending is :crossed(across) {
      <Sight across={across}/>
    }
  </Posts>
}

view Ground(entries: [Entry], just_logged: Entry?) {
  <Oval id="ground" role="img" aria-label="The ground, from above">
    <ZoneShape profile={@profile} zone={:dependable}/>
    for entry in entries { <Flight kick={entry.kick}/> }
    for entry in entries {
      <OutcomeSymbol
        outcome={entry.kick.outcome()}
        x={entry.kick.from.across}
        y={entry.kick.from.out}
      />
    }
    if just_logged is some(entry) {
      <Flight key={entry.id} class="latest" pathLength="1" kick={entry.kick}/>
    }
    if @spot_in_view is some(from) { <GoalFace from={from}/> }
    match @pending {
      some(:logs(kick)) => <Flight class="preview" kick={kick}/>
      some(:lines_up(spot)) => <circle class="cursor" cx={spot.across} cy={spot.out} r="14"/>
      else => {}
    }
    if @pad.spot() is some(from) { <Ball at={from}/> }
  </Oval>
}

// Tells a screen reader what Enter would do.
view Announcement() {
  <p id="pending" class="sr-only" aria-live="polite">
    match @pending {
      some(:logs(kick)) => "{kick.outcome().label}, {words.ending(kick)}"
      some(:lines_up(spot)) => "From {words.spot(spot)}"
      else => {}
    }
  </p>
}
