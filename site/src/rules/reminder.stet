// When to ask for a backup.
import time { Date }
import ./club { Club }

const fewest_kicks = 50
const days_between_backups = 14

pub fn is_backup_due(club: Club, last_backup: Date?, today: Date) -> Bool {
  spec kicks = club.entries.count(entry => club.kickers.any(it => it.id == entry.kicker_id))
  claim if kicks < 50 { not result }
  claim if kicks >= 50 {
    result == match last_backup {
      none => true
      some(day) => (today.day_number() - day.day_number()).abs() >= 14
    }
  }

  // A backup that was made under a wrong clock mustn't silence the reminder for years.
  is_fresh = last_backup is some(day)
    and (today.day_number() - day.day_number()).abs() < days_between_backups
  not is_fresh and club.without_strays().entries.size >= fewest_kicks
}
