// What the diary has learned about the chosen kicker, and where that makes them dependable.
import ../diary
import ../drawings/marks { Mark, OutcomeLegend, ZoneLegend, ZoneShape, points }
import ../drawings/oval { Oval }
import ../drawings/posts { Crossing, Posts, Scatter }
import ../layout { Heading, Layout, NoKicksYet }
import ../rules/aim { Aim, kicks_remembered, latest_misses, replay_distance }
import ../rules/club { halves, kicks_in, latest, sessions_in_form }
import ../rules/ground { Spot, in_metres }
import ../rules/kick { Kick, outcome_at }
import ../rules/profile { Profile }
import ../rules/range { Range }
import ../rules/territory { Zone, area, outline, reach }
import ../words

// With fewer kicks than this, the figures are still close to a typical kicker's.
const kicks_to_settle = 15

pub view TerritoryScreen() at "/territory" in Layout {
  live kicks = kicks_in(diary.sessions)

  <Heading title="Territory">
    "Where {diary.kicker.name} can be relied on to kick the goal."
  </Heading>
  if @kicks.is_empty() {
    <NoKicksYet/>
  } else {
    <div class="spread">
      <TerritoryMap kicks={@kicks}/>
      <div class="stack">
        <Figures/>
        <AimPicture kicks={@kicks}/>
      </div>
    </div>
  }
}

view TerritoryMap(kicks: [Kick]) {
  // The earlier outline is from where the progress screen divides "before" from "lately".
  live sessions_ago = halves(latest(diary.sessions, sessions_in_form)).1.size
  live earlier = Profile.learn(kicks_in(diary.sessions[..diary.sessions.size - @sessions_ago]))

  <figure class="frame">
    <Oval id="ground" role="img" aria-label="{diary.kicker.name}'s territory">
      for zone in Zone.all { <ZoneShape profile={diary.profile} zone={zone}/> }
      if @sessions_ago > 0 {
        <polygon class="earlier" points={points(outline(@earlier, :dependable))}/>
      }
      for i, kick in kicks[max(kicks.size - kicks_remembered, 0)..] key i {
        <Mark outcome={kick.outcome()} x={kick.from.across} y={kick.from.out} scale={0.8}/>
      }
    </Oval>
    <figcaption class="keys">
      <ZoneLegend/>
      if @sessions_ago > 0 {
        <p class="legend">
          <svg viewBox="0 0 40 40" aria-hidden="true">
            <circle class="earlier" cx="20" cy="20" r="17"/>
          </svg>
          "Dependable {@sessions_ago.with_noun("session", "sessions")} ago"
        </p>
      }
      <OutcomeLegend/>
    </figcaption>
  </figure>
}

view Figures() {
  live aim = diary.profile.aim
  live in_front = in_metres(reach(diary.profile, :dependable, 0))

  <dl class="card figures">
    <Figure name="Territory" value="{area(diary.profile, :dependable).with_commas()} m²">
      "Kicks two goals in three from up to {@in_front} m in front."
    </Figure>
    <Figure name="Range" value={words.range(diary.profile.range)}>
      {about_range(diary.profile.range)}
    </Figure>
    <Figure name="Spread" value="±{words.metres(@aim.spread)}">
      "From 30 m, two kicks in three stay this close to their usual line."
    </Figure>
    <Figure name="Drift" value={words.drift(@aim)}>{about_drift(@aim)}</Figure>
  </dl>
  if @aim.kicks_judged < kicks_to_settle {
    <p class="alert">
      "Still learning. After only {@aim.kicks_judged.with_noun("full kick", "full kicks")}, spread and drift lean on what's typical."
    </p>
  }
}

view Figure(name: Str, value: Str, children: view()) {
  <div><dt>{name}</dt><dd class="value">{value}</dd><dd class="muted">children()</dd></div>
}

fn about_range(range: Range) -> Str {
  if range.is_limit {
    "Beyond this, most kicks drop short."
  } else {
    "Hasn't tried from any farther yet."
  }
}

fn about_drift(aim: Aim) -> Text {
  if not aim.has_a_lean() { return "No more than luck would explain." }
  "A real lean. From 30 m, aim {words.metres(aim.drift)} {words.side(-aim.drift)} of the middle."
}

view AimPicture(kicks: [Kick]) {
  live misses = latest_misses(kicks)

  <figure class="frame">
    <Posts id="replays" role="img" aria-label="Where recent kicks would have crossed from 30 m">
      <Scatter profile={diary.profile} from={Spot { across: 0, out: replay_distance }}/>
      for i, miss in @misses key i {
        <Crossing across={miss} outcome={outcome_at(miss)} number={i}/>
      }
    </Posts>
    <figcaption class="legend">
      "The last {@misses.size.with_noun("kick", "kicks")} to make the distance, replayed from 30 m in front."
    </figcaption>
  </figure>
}
