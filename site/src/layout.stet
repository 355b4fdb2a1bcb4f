// What every screen has around it.
import icons { Icon }
import router
import widgets/toasts
import ./diary

pub view Layout(children: view()) {
  <div class="shell">
    <header class="dark">
      <a class="brand" href="/"><img src="/ball.svg" alt=""/>"Goal Kicking Diary"</a>
      <nav>
        <a href="/" aria-current={current("")}><Icon name={icons.crosshair}/>"Log"</a>
        <a href="/territory" aria-current={current("territory")}>
          <Icon name={icons.map}/>"Territory"
        </a>
      </nav>
    </header>
    <main class="flow">children()</main>
    <toasts.ToastList/>
  </div>
}

fn current(segment: Str) -> Str? {
  if (router.segments().first() else "") == segment { "page" } else { none }
}

// The top of a screen that's about one kicker.
pub view Heading(title: Str, children: view()) {
  <title>"{title} · Goal Kicking Diary"</title>
  <header>
    <hgroup><h1>{title}</h1><p>children()</p></hgroup>
    <select aria-label="Kicker" value={diary.kicker.id} on.change={diary.choose(value)}>
      for kicker in diary.club.kickers { <option value={kicker.id}>{kicker.name}</option> }
    </select>
  </header>
}
