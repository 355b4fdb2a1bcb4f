// What every screen has around it.
import icons { Icon }
import router
import widgets/dialog
import widgets/toasts
import ./naming { NameDialog }
import ./rules/stand_ins { stand_in_name }
import ./state/diary
import ./state/store

pub view Layout(children: view()) {
  <div class="shell">
    <header class="dark">
      <a class="brand" href="/"><img src="/ball.svg" alt=""/>"Goal Kicking Diary"</a>
      <nav>
        <a href="/" aria-current={current("")}><Icon name={icons.crosshair}/>"Log"</a>
        <a href="/territory" aria-current={current("territory")}>
          <Icon name={icons.map}/>"Territory"
        </a>
        <a href="/progress" aria-current={current("progress")}>
          <Icon name={icons.trending_up}/>"Progress"
        </a>
        <a href="/practice" aria-current={current("practice")}>
          <Icon name={icons.traffic_cone}/>"Practice"
        </a>
        <a href="/club" aria-current={current("club")}><Icon name={icons.users}/>"Club"</a>
      </nav>
    </header>
    <main class="flow" aria-busy={store.is_loading}>
      if not store.is_loading {
        <Notices/>
        children()
      }
    </main>
    <NameDialog/>
    <dialog.ConfirmDialog/>
    <toasts.ToastList/>
  </div>
}

fn current(segment: Str) -> Str? {
  if (router.segments().first() else "") == segment { "page" } else { none }
}

view Notices() {
  if store.is_unavailable {
    <p class="alert danger" role="alert">"This browser won't let the diary save anything."</p>
  } else if store.has_failed_to_save {
    <p class="alert danger" role="alert">
      "Your latest changes aren't saved. Free some space, or download a backup before you close this page."
    </p>
  }
  if store.unreadable_count > 0 {
    <p class="alert warning" role="alert">
      "The figures leave out {store.unreadable_count.with_noun("saved record", "saved records")} that couldn't be read."
    </p>
  }
  if store.stand_in_count > 0 {
    <p class="alert warning" role="alert">
      "“{stand_in_name}” stands in for {store.stand_in_count.with_noun("kicker whose record", "kickers whose records")} couldn't be read. Their kicks still count. Rename them on Club, or restore an earlier backup."
    </p>
  }
  if store.is_sample {
    <p class="sample">
      <span>"This is a sample club. Have a kick: nothing here is saved."</span>
      <button class="primary small" on.click={naming.ask_for_new_kicker()}>"Start your own"</button>
    </p>
  }
}

// The top of a screen that's about one kicker.
pub view Heading(title: Str, children: view()) {
  <title>"{title} · Goal Kicking Diary"</title>
  <header class="heading">
    <h1>{title}</h1>
    <p class="muted">children()</p>
    <select aria-label="Kicker" value={diary.kicker.id} on.change={diary.choose(value)}>
      for kicker in store.club.kickers { <option value={kicker.id}>{kicker.name}</option> }
    </select>
    <button class="icon" aria-label="Add kicker" on.click={naming.ask_for_new_kicker()}>
      <Icon name={icons.user_plus}/>
    </button>
  </header>
}

// Stands in for a screen that has nothing to go on.
pub view NoKicksYet() {
  <div class="empty">
    <p>"{diary.kicker.name} hasn't logged a kick yet."</p>
    <a class="button primary" href="/">"Log the first"</a>
  </div>
}
