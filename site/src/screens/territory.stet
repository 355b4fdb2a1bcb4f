// What the diary has learned about the chosen kicker, and where that makes them dependable.
import extra/data_table { column }
import ../drawings/oval { Oval }
import ../drawings/overlays { OutcomeLegend, OutcomeSymbol, ZoneLegend, ZoneShape, points }
import ../drawings/posts { Crossing, Posts, Scatter }
import ../kind_select { ShownKind, kind_picker }
import ../layout { Heading, Layout, NoKicksYet }
import ../rules/aim { Aim, kicks_remembered, latest_misses, replay_distance }
import ../rules/ground { Spot, in_metres }
import ../rules/kick { Kick, outcome_at }
import ../rules/profile { Profile }
import ../rules/progress { halves, sessions_in_form }
import ../rules/range { Range }
import ../rules/session { Session, kicks_in, narrowed_to }
import ../rules/territory { Zone, area, outline, reach }
import ../state/diary
import ../words

// With fewer kicks than this, the figures are still close to a typical kicker's.
const kicks_to_settle = 15

pub view TerritoryScreen() at "/territory" in Layout {
  <Heading title="Territory">
    "Where {diary.kicker.name} can be relied on to kick the goal."
  </Heading>
  if diary.sessions.is_empty() {
    <NoKicksYet/>
  } else {
    <OneKind/>
    <div class="card kinds"><SkillTable/></div>
  }
}

view OneKind() {
  live picker = kind_picker(diary.kinds)
  live kind = @picker.kind else diary.main_kind
  live sessions = narrowed_to(diary.sessions, @kind)
  live profile = diary.profile_of(@kind)

  <ShownKind kind={@kind} kinds={diary.kinds} on.pick={@picker.pick(value)}/>
  <div class="spread">
    <TerritoryMap sessions={@sessions} profile={@profile}/>
    <div class="stack">
      <Figures profile={@profile}/>
      <AimPicture kicks={kicks_in(@sessions)} profile={@profile}/>
    </div>
  </div>
}

view TerritoryMap(sessions: [Session], profile: Profile) {
  live kicks = kicks_in(sessions)

  // The earlier outline is from where the progress screen divides "before" from "lately".
  live sessions_ago = halves(sessions.last_items(sessions_in_form)).1.size
  live earlier = Profile.learn(kicks_in(sessions[..sessions.size - @sessions_ago]))

  <figure class="frame">
    <Oval id="ground" role="img" aria-label="{diary.kicker.name}'s territory">
      for zone in Zone.all { <ZoneShape profile={profile} zone={zone}/> }
      if @sessions_ago > 0 {
        <polygon class="earlier" points={points(outline(@earlier, :dependable))}/>
      }
      for i, kick in @kicks.last_items(kicks_remembered) key i {
        <OutcomeSymbol outcome={kick.outcome()} x={kick.from.across} y={kick.from.out} scale={0.8}/>
      }
    </Oval>
    <figcaption class="keys">
      <ZoneLegend/>
      if @sessions_ago > 0 {
        <p class="legend">
          <svg viewBox="0 0 40 40" aria-hidden="true">
            <circle class="earlier" cx="20" cy="20" r="17"/>
          </svg>
          "Dependable {@sessions_ago.with_noun("session", "sessions")} ago"
        </p>
      }
      <OutcomeLegend/>
    </figcaption>
  </figure>
}

view Figures(profile: Profile) {
  live aim = profile.aim
  live in_front = in_metres(reach(profile, :dependable, 0))

  <dl class="card figures">
    <Figure name="Territory" value="{area(profile, :dependable).with_commas()} m²">
      "Kicks two goals in three from up to {@in_front} m in front."
    </Figure>
    <Figure name="Range" value={words.range(profile.range)}>{about_range(profile.range)}</Figure>
    <Figure name="Spread" value={words.spread(@aim)}>{about_spread(@aim)}</Figure>
    <Figure name="Drift" value={words.drift(@aim)}>{about_drift(@aim)}</Figure>
  </dl>
  if @aim.kicks_judged == 0 {
    <p class="alert">"Spread and drift need a kick that makes the distance from 10 m or more."</p>
  } else if @aim.kicks_judged < kicks_to_settle {
    <p class="alert">
      "Still learning. After only {@aim.kicks_judged.with_noun("full kick", "full kicks")}, spread and drift lean on what's typical."
    </p>
  }
}

view Figure(name: Str, value: Str, children: view()) {
  <div><dt>{name}</dt><dd class="value">{value}</dd><dd class="muted">children()</dd></div>
}

fn about_range(range: Range) -> Text {
  match range.beyond {
    :untried => "Hasn't tried from any farther yet."
    :mostly_short => "Beyond this, most kicks drop short, going by the latest tries."
    :crossed_early(farthest) | :sometimes_short(farthest) =>
      "Has kicked from as far as {farthest} m. On an angle, a miss counts only as far as it flew."
  }
}

fn about_spread(aim: Aim) -> Text {
  usual = "From 30 m, two kicks in three stay this close to their usual line"
  if aim.shanks.is_empty() { return "{usual}." }
  "{usual}, not counting {aim.shanks.size.with_noun("shank", "shanks")}."
}

fn about_drift(aim: Aim) -> Text {
  if aim.kicks_judged == 0 { return "Nothing to go on yet." }
  if not aim.has_a_lean() { return "No more than luck would explain." }
  "A real lean. From 30 m, aim {words.metres(aim.drift)} {words.side(-aim.drift)} of the middle."
}

view AimPicture(kicks: [Kick], profile: Profile) {
  live misses = latest_misses(kicks)

  <figure class="frame">
    <Posts id="replays" role="img" aria-label="Where recent kicks would have crossed from 30 m">
      <Scatter profile={profile} from={Spot { across: 0, out: replay_distance }}/>
      for i, miss in @misses key i {
        <Crossing across={miss} outcome={outcome_at(miss)} number={i}/>
      }
    </Posts>
    <figcaption class="legend">
      "The last {@misses.size.with_noun("kick", "kicks")} to make the distance, replayed from 30 m in front."
    </figcaption>
  </figure>
}

view SkillTable() {
  live columns = [
    column("kind", "Kind"),
    column("kicks", "Kicks"),
    column("score.total", "Score"),
    column("profile.range.metres", "Range"),
    column("profile.aim.spread", "Spread"),
    column("profile.aim.drift", "Drift"),
    column("territory", "Territory"),
  ]
  live table = data_table.table(diary.skills, it => it.kind.name, @columns)

  <data_table.Table id="kinds" table={@table} label="Kinds of kick">
    view cell(skill, field) {
      match field {
        "kind" => <strong>{skill.kind.label}</strong>
        "kicks" => "{skill.kicks.with_commas()}"
        "score.total" => "{skill.score.written()}"
        "profile.range.metres" => "{words.range(skill.profile.range)}"
        "profile.aim.spread" => "{words.spread(skill.profile.aim)}"
        "profile.aim.drift" => "{words.drift(skill.profile.aim)}"
        else => "{skill.territory.with_commas()} m²"
      }
    }
  </data_table.Table>
}
