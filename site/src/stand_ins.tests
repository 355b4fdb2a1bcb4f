// A kicker whose own record is damaged, and who is shown under a made-up name.
import random
import test_tabs { BrowserTab, css, open_tab }
import ./rules/club { Entry, Kicker }
import ./rules/helpers { al, entry, jo, shot }
import ./steps {
  backup_of, choose_file, log_goal, remove, rename, restore_club, scores, store_entry, warnings,
}

with test_tabs

const their_kicks: List<Entry> = [
  entry("a1", kicker_id: "al", turn: 1),
  entry("j1", turn: 2),
  entry("j2", shot(30, 1.0), turn: 3),
  entry("j3", shot(30, 5.0), turn: 4),
]

// Opens Club with Al and Jo, and then damages Jo's record.
fn open_without_jos_name() -> BrowserTab {
  tab = open_tab("/club")
  restore_club(tab, [al, jo], their_kicks)
  tab.store_file("kickers/jo", "\{".bytes)
  tab.reload()
  tab
}

test "a kicker whose record is damaged keeps their kicks, here and on another phone" {
  tab = open_without_jos_name()
  expect scores(tab) == ["Al 1.0 (6)", "Unknown kicker 2.1 (13)"]
  expect warnings(tab) == [
    "“Unknown kicker” stands in for 1 kicker whose record couldn't be read. Their kicks still count. Rename them on Club, or restore an earlier backup.",
  ]

  phone = open_tab("/club", browser: "phone")
  choose_file(phone, backup_of(tab))
  expect phone.is_visible("Added 2 kickers and 4 kicks.") and scores(phone) == scores(tab)

  rename(tab, "Unknown kicker", "Jo")
  tab.reload()
  expect scores(tab) == ["Al 1.0 (6)", "Jo 2.1 (13)"] and warnings(tab).is_empty()
}

test "an unknown kicker alone is a club, and can be logged for" {
  tab = open_without_jos_name()
  remove(tab, "Al")
  tab.visit("/")
  log_goal(tab)
  tab.visit("/club")
  expect scores(tab) == ["Unknown kicker 3.1 (19)"] and not tab.is_visible("Start your own")
}

test "an earlier backup brings back an unknown kicker's name" {
  tab = open_without_jos_name()
  restore_club(tab, [jo], [])
  expect tab.is_visible("Added 0 kickers and 0 kicks. Brought back 1 name.")
  tab.reload()
  expect scores(tab) == ["Al 1.0 (6)", "Jo 2.1 (13)"] and warnings(tab).is_empty()
}

test "a stand-in is numbered if the name is taken, whatever their id" {
  id = each("b", "", "a/b", "..", "x".repeat(2000))
  tab = open_tab("/club")
  restore_club(
    tab,
    [Kicker { id: "a", name: "unknown KICKER" }, Kicker { id, name: "Bo" }],
    [entry("1", kicker_id: id, turn: 1)],
  )
  tab.store_file("kickers/{id}", "".bytes)
  tab.reload()
  expect scores(tab) == ["Unknown kicker (2) 1.0 (6)", "unknown KICKER 0.0 (0)"]
}

test "a name comes back on another phone too, unless it was chosen there" {
  phone = open_tab("/club", browser: "phone")
  choose_file(phone, backup_of(open_without_jos_name()))
  chosen = each(none, some("Joey"), some("Unknown kicker"))
  if chosen is some(name) { rename(phone, "Unknown kicker", name) }
  restore_club(phone, [jo], [])
  expect scores(phone) == ["Al 1.0 (6)", "{chosen else "Jo"} 2.1 (13)"]
}

test "a stand-in's spot is cleared too when another tab removes them" {
  tab = open_without_jos_name()
  tab.click("Log")
  tab.type("Kicker", "Unknown kicker")
  tab.press_in(css("#pad"), "enter")
  remove(open_tab("/club"), "Unknown kicker")
  expect tab.is_visible("Unknown kicker was removed in another tab, so this one moved to Al.")
  expect tab.is_visible("Tap the spot on the ground.") and warnings(tab).is_empty()
}

test "renaming doesn't bring back someone whom another tab has just removed" {
  tab = open_without_jos_name()
  for step in ["Change Unknown kicker", "Rename"] { tab.click(step) }
  remove(open_tab("/club"), "Unknown kicker")
  tab.type("Name", "Jo")
  tab.click("Save")
  tab.reload()
  expect scores(tab) == ["Al 1.0 (6)"] and warnings(tab).is_empty()
}

// Each has a number of goals of their own, by which their row is known whatever it's called.
table Player | goals: Int {
  al         | 1
  jo         | 2
  bo         | 3
}

type Mishap = damage(Player) | rename(Player) | remove(Player) | back_up | restore(u8) | new_phone

fn any_mishap(edit rng: random.Rng) -> Mishap {
  player = Player.all[rng.below(Player.all.size)]
  match rng.below(10) {
    0..=2 => :damage(player)
    3 => :rename(player)
    4 => :remove(player)
    5 => :back_up
    6..=8 => :restore(u8(rng.below(256)))
    else => :new_phone
  }
}

fn Player.score(self) -> Text { "{@goals}.0 ({6 * @goals})" }

fn shown_name(tab: BrowserTab, player: Player) -> Text? {
  scores(tab).filter_map(row => row.strip_suffix(" {player.score()}").map(it => "{it}")).first()
}

// `names` has everyone who should be in the club, with none for a name that has been lost.
fn expect_club(tab: BrowserTab, names: Map<Player, Text?>) {
  expect tab.is_visible("Start your own") == names.is_empty()
  expect warnings(tab).is_empty() == names.all((_, name) => name is not none)
  if names.is_empty() { return }
  expect Set.of(tab.texts(css("tbody a"))).size == names.size and scores(tab).size == names.size
  for player, name in names {
    shown = shown_name(tab, player) else panic("{player.name}'s kicks are hidden")
    expect if name is some(real) { shown == real } else { shown.starts_with("Unknown kicker") }
  }
}

test "whatever is damaged, renamed, removed or restored, only a removal hides anyone's kicks" {
  set_time_limit(120s)
  var rng = random.new(each(0..8))
  var tab = open_tab("/club")
  restore_club(
    tab,
    Player.all.map(it => Kicker { id: it.name, name: it.name }),
    Player.all.flat_map(
      it => List.filled_by(it.goals, i => entry("{it.name}{i}", kicker_id: it.name, turn: i))
    ),
  )

  var names = Map.of(Player.all, it => (it, some("{it.name}")))
  var backups = [(backup_of(tab), names)].list()
  for step in 0..12 {
    match any_mishap(edit rng) {
      :damage(player) => if names.has(player) {
        tab.store_file("kickers/{player.name}", `{"name":""}`.bytes)
        names[player] = none
      }
      :rename(player) => if shown_name(tab, player) is some(shown) {
        rename(tab, shown, "Name {step}")
        names[player] = some("Name {step}")
      }
      :remove(player) => if shown_name(tab, player) is some(shown) {
        remove(tab, shown)
        names.retain((other, _) => other != player)

        // Another tab logs a last kick for them, which mustn't bring them back.
        store_entry(tab, entry("{player.name}0", kicker_id: player.name))
      }
      :back_up => if not names.is_empty() { backups.push((backup_of(tab), names)) }
      :restore(pick) => {
        (file, saved_names) = backups[Int(pick) % backups.size]
        choose_file(tab, file)
        for player, name in saved_names {
          if names.get(player) is not some(some(_)) { names[player] = name }
        }
      }
      :new_phone => if not names.is_empty() {
        file = backup_of(tab)
        tab = open_tab("/club", browser: "phone {step}")
        choose_file(tab, file)
      }
    }

    expect_club(tab, names)
  }

  tab.reload()
  expect_club(tab, names)
}
