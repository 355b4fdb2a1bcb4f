// A kicker's diary, a day at a time.
import time { Date }
import ./club { Club, Entry }
import ./kick { Kick }
import ./kind { Kind }
import ./order { place_of }

// One kicker's kicks on one day.
pub data Session { key day: Date, entries: List<Entry> }

pub fn Session.kicks(self) -> List<Kick> { @entries.map(entry => entry.kick) }

pub fn kicks_in(sessions: [Session]) -> List<Kick> {
  claim result == sessions.flat_map(session => session.entries.map(entry => entry.kick))

  sessions.flat_map(session => session.kicks())
}

// The sessions that there would be if the diary held only this kind of kick.
pub fn narrowed_to(sessions: [Session], kind: Kind) -> List<Session> {
  sessions.map(session => session.only(kind)).filter(session => not session.entries.is_empty())
}

fn Session.only(self, kind: Kind) -> Session {
  Session { day: @day, entries: @entries.filter(entry => entry.kick.kind == kind) }
}

// The oldest comes first, in whatever order they were logged.
pub fn sessions_of(club: Club, kicker_id: Str) -> List<Session> {
  claim every later in 0..result.size {
    every earlier in 0..later { result[earlier].day < result[later].day }
  }

  // A session has just that kicker's kicks on that day, each once.
  claim every session in result {
    session.entries.size > 0
      and is_permutation(
        session.entries,
        club.entries.filter(it => it.kicker_id == kicker_id and it.day == session.day),
      )
  }

  // They go by time, then turn, and then id, which leaves nothing to the order of storage.
  claim every session in result {
    every i in 1..session.entries.size {
      (one, next) = (session.entries[i - 1], session.entries[i])
      (one.logged_at, one.turn, one.id[..]) <= (next.logged_at, next.turn, next.id[..])
    }
  }

  // No day of theirs is left out.
  claim every entry in club.entries {
    if entry.kicker_id == kicker_id {
      any session in result { session.day == entry.day }
    }
  }

  var own = club.entries.filter(entry => entry.kicker_id == kicker_id)
  own.sort_by(entry => place_of(entry))
  sessions = split_by_day(own)
  prove every session in sessions {
    is_permutation(
      session.entries,
      club.entries.filter(it => it.kicker_id == kicker_id and it.day == session.day),
    )
  } by {
    permutation_filter(
      own,
      club.entries.filter(entry => entry.kicker_id == kicker_id),
      it => it.day == session.day,
    )
  }

  sessions
}

fn split_by_day(entries: [Entry]) -> List<Session> {
  proved require every later in 0..entries.size {
    every earlier in 0..later { place_of(entries[earlier]) <= place_of(entries[later]) }
  }

  claim are_the_days_of(result, entries)

  var sessions = List<Session>()
  for at, entry in entries {
    invariant are_the_days_of(sessions, entries[..at])
    invariant every session in sessions { at > 0 and session.day <= entries[at - 1].day }

    if edit sessions.last() is some(session) and session.day == entry.day {
      session.entries.push(entry)
    } else {
      sessions.push(Session { day: entry.day, entries: [entry] })
    }
  }

  sessions
}

spec fn are_the_days_of(sessions: [Session], entries: [Entry]) -> Bool {
  (every later in 0..sessions.size {
    every earlier in 0..later { sessions[earlier].day < sessions[later].day }
  })
    and (every session in sessions {
      session.entries.size > 0
        and identical(session.entries, entries.filter(it => it.day == session.day))
    })
    and every entry in entries {
      any session in sessions { session.day == entry.day }
    }
}
