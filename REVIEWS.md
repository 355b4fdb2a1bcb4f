# Reviews

## 9 January 2027, at 49c02ce

I found three bugs, none of which loses a kick or changes a score. All were seen in the built page,
in Chromium. Kicks are right-foot set shots unless another kind is given.

### Bugs, worst first

**1. One mis-kick from farther out halves the chance of a shot that has never been missed.**

- *Input.* Log 60 dead-centre goals from 30 m in front. Then log one kick from 35 m in front that
  lands 15 m out. Pick the spot 30 m in front again.
- *Right answer.* "Your chance" stays near the 93% that it was. The kicker has made that shot 60
  times in 60, and 60 of their 61 kicks from at least that far carried it. The page is meant to
  learn where they're dependable.
- *What it did.* "Your chance" fell to 50%. Goals don't bring it back: with one kick from 50 m that
  flew 20 m, and then 300 dead-centre goals from 45 m, the chance from 45 m is still 50%. With 60 of
  those goals, Territory says "two goals in three from up to 43 m", which leaves out the spot that
  they were all kicked from. "Stretch the leg" asks for just such a longer kick.

**2. On an angle, the page says that a distance hasn't been tried when it has, or that most kicks
drop short when they don't.**

- *Input.* Each of these is a diary of its own.
  - (a) Ten kicks from 30 m, 60° right (26 m across, 15 m out), all behinds that cross 7 m right.
  - (b) Ten goals from 50 m, 45° right, that cross 2.5 m right.
  - (c) Nine of those goals, and one kick from that spot that carries 36 m.
- *Right answer.* README.md says that a "+" means that you haven't tried farther. So (a) and (b)
  shouldn't say that of 24 m and 48 m, and a spot with ten kicks logged from it isn't "Untried". In
  (c), nine of the ten kicks from beyond 48 m were goals, so most of them didn't drop short.
- *What it did.* In (a), Territory says "24+ m. Hasn't tried from any farther yet", and "Your chance"
  from that very spot is "Untried". In (b), it says the same of "48+ m". In (c), it says "48 m. Beyond
  this, most kicks drop short", and the chance from that spot is 16%, against 43% in (b).

**3. After a restore, another open tab starts the restored kickers on the wrong kind.**

- *Input.* In a browser with no club, open Log in one tab and Club in another. On Club, restore a
  backup in which Jo's last kick is a left-foot set shot. Then log a kick for Jo in the first tab.
- *Right answer.* It's a left-foot set shot. README.md says that the choice on Log starts as the kind
  of the kicker's last kick, and it does in the tab that restored.
- *What it did.* The first tab's choice was "Not recorded", in four tries of four, and the kick was
  saved as that.

### For the owner to decide

These follow README.md or look deliberate, but could hurt a user.

1. **Should a move be refused for coming within 3 m of another spot?** This is README.md's open
   question, and it can block the ticket's own example. After a behind from 41 m in front and ten
   dead-centre goals from 45 m, "Find your line" is at 45 m with both buttons greyed out, so it can't
   get to 35 m. A button was greyed out this way from the start in 3 of the sample's 10 plans, and
   in 15 of 24 random kickers'.
2. **Should logging from a "Not recorded" plan undo the choice of kind?** A newcomer logs from spot 1,
   chooses "Left-foot snap" and kicks. Practice reopens on "Not recorded", with no "Plan the next
   practice", and logging from spot 2 saves its kicks as "Not recorded" unless they choose again. The
   same happens to someone who uses "Give them a kind" partway through a plan.
3. **Should quick taps on the posts be dropped without a word?** A double tap is one kick. So on a
   touch screen, six taps near the middle at three a second logged two goals, and a goal at 2.6 m
   followed that quickly by a behind at 3.8 m logged just the goal. At two a second, all six counted.
4. **Should a session of only short kicks count on Progress?** Twenty kicks 5 m off line from 30 m,
   and twenty 1 m off on a later day, are "Improving". One short kick on a third day makes that "Can't
   tell yet".
5. **Should logging from a plan keep the day that was chosen on Log?** Someone who chooses yesterday,
   goes to Practice and presses a spot's "Log" is back on today, and only the date field says so.

Three of README.md's Limits could also hurt, and happen as it says. Swapping 40 m and 44 m for 37 m
and 33 m can earn "Improving", and so can moving from 46° to in front. Three landings tapped in a row
log a false kick.

### What else I tried, and found right

- The ticket's moves, both limits, the printed card, and which plan Practice reopens on.
- 782 random moves in 24 kickers' plans. Each was 5 m, moved no other spot, kept the spots apart and
  could be taken back. The map, the card and "Log" agreed, and the ladder didn't change.
- Scores at the edge of each post, and 24 random diaries' scores against a separate count.
- Walking in from 45 m to 20 m, changing the mix of two spots, and adding crooked short kicks to a
  session. None earned a verdict.
- Two tabs logging by turns, putting a kick back, and renaming or removing the other tab's kicker.
- Removing a kicker and restoring them, restoring twice, and an empty or cut-short backup. Reloading
  during a restore, which the browser asks about, and killing the browser just after a kick.
- Typed, cleared, impossible and future dates, odd and long names, and a phone's screen.
- 30 kickers with 30,000 kicks, and one with 400 sessions. No step took as long as a second.

## 9 January 2027, a second look, at a235922

This looked where the review above didn't, at the same code. I found three more bugs, none of which
loses a kick or changes a score. All were seen in the built page, in Chromium.

### Bugs, worst first

**1. After two phones' kicks are brought together, a reload can change a kicker's range, territory
and plan.**

- *Input.* Add Jo on phone A, and restore its backup on phone B. On A, log ten kicks from 45 m in
  front that land 10 m out. On B, on the same day, then log nine dead-centre goals from there. Restore
  B's backup on A, look at Club, and reload.
- *Right answer.* The same figures before and after the reload, since no kick has changed, and the
  same on any phone that has those kicks. Club offers a restore as the way to "bring in kicks from
  another phone".
- *What it did.* The day's list took the two phones' kicks by turns, and the reload changed their
  order in eight tries of eight. In two of those, Jo went from "45+ m" and 1,390 m² to "35 m" and
  1,150 m², and "Stretch the leg" from 50 m to 38 m. A third phone that restored A's backup still said
  "45+ m".
- *On one phone.* Log a goal, remove it, log a behind, and press "Put it back". The goal should be
  the earlier kick. It came back as the latest, and a reload swapped the two in three tries of six.

**2. After two phones' kicks are brought together, Log can start on the wrong kind.**

- *Input.* Both phones have Jo, as above. On A, log five right-foot set shots for 5 January. Then on
  B, log three left-foot snaps for 9 January. Restore B's backup on A, reload, and look at Log.
- *Right answer.* "Left-foot snap". README.md says that the choice starts as the kind of the last kick
  that was logged for the kicker, and the snaps were both logged last and for the later day.
- *What it did.* The choice was "Right-foot set shot", above a list of just the three snaps.

**3. A kicker's link, opened in a new tab, shows somebody else.**

- *Input.* The club has Al and Zoe. On Club, middle-click or Ctrl-click "Zoe", as a coach would to set
  two kickers side by side.
- *Right answer.* The new tab has Zoe's territory, and the first tab keeps its kicker.
- *What it did.* The new tab had Al's territory, under Al's name. Ctrl-click also moved the first tab
  from Al to Zoe. Opened in a new tab, a session on Zoe's Progress gave Al's Log for that day, with no
  kicks. "Log" on another kicker's practice spot gave Al's Log too, with no spot.

### For the owner to decide

These follow README.md or look deliberate, but could hurt a user.

1. **Should one shank in twenty take a spot out of a kicker's territory?** Nineteen goals from 30 m in
   front, each 1 m off, give a chance of 88% and 1,100 m². With one more kick that crosses 15 m wide,
   that's 59% and 600 m², and the spot is no longer dependable. At 57 goals in 60 it's still 59%, and
   Territory says that two kicks in three stay within 3.4 m, where 57 of the 60 were within 1 m.
2. **Should a restore bring back a kick that was removed on purpose?** Jo has two goals from 45 m, and
   a false short kick from 10 m that has already reached a second phone. Removing it gives her
   1,000 m². Each restore from that phone brings it back, and 360 m² with it, and the page says only
   "Added 0 kickers and 1 kick".
3. **Should there be a way to join two kickers?** If Jo is added on each of two phones, a restore gives
   "Jo" and "Jo (2)", with part of her diary each. Nothing moves a kick to another kicker or day.
4. **Should opening today's session from Progress fix the day?** With the page then left open, a goal
   a week later went into that old session, and only the date field said so. Opened by "Log", the page
   moved on to the new day.
5. **Should a tap behind the goal line allow for the angle?** From 30 m at 45° right, a ball through
   the middle that comes down 4 m behind the line is 4 m left by then. Tapping there on the ground logs
   a behind. The prompt does ask where it crossed, but SPEC.md has players tap "where the ball went".
6. **Should Space tap the pad?** A click leaves the focus there. So after a kick, pressing Space twice
   to scroll down logs a dead-centre goal. README.md and the pad's label name only Enter.
7. **Should a download that didn't happen count as a backup?** When the browser refused the file, the
   reminder still went, and Club said that a backup was downloaded that day.

### What else I tried, and found right

- 200 random kickers' main kind, range, accuracy, spread and drift, against a separate working of
  README.md's rules. They had angles up to 72°, three kinds, and their kicks shuffled in the backup.
- 24 simulated kickers who followed Practice for eight weeks. All had enough matched kicks. Ten of
  the twelve who really improved were told so, and ten of the twelve who didn't were "Steady".
- Double clicks on Undo, on a kick's cross and on a spot's "Log". Removing seven kicks, and putting
  them all back.
- A tab that was frozen, or left and come back to, while another logged. Storage that's refused, and
  site data that's cleared while the page is open.
- A kicker's record and a kick's, each cut short and then restored. A backup that was saved again
  with a byte-order mark and Windows line endings.
- Sorting every column of the ladder, changing kicker on a later page of sessions, odd days in the
  address, time zones from Honolulu to Kiritimati, dark mode, and taps on screens 320 to 2,560 px wide.
- Diaries kicked only from the goal line, the boundary or the far corner, or only wide.
- 40 kickers with 120,000 kicks, whose 22 MB backup restored whole. With "Give them a kind" and
  removing a kicker among them, no step took as long as three seconds.
