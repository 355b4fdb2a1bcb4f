import ./helpers { date }
import ./progress { progress_over }
import ./repertoire { Skill, skills_in }
import ./session { kicks_in, sessions_of }

test "each of the sample's kickers tells the story that they're there for" {
  sample = sample_club(date("2027-03-01"))
  verdicts = sample.kickers.map(kicker => progress_over(sessions_of(sample, kicker.id)).verdict)
  expect verdicts == [:improving, :steady, :steady, :steady, :slipping]
}

test "the sample trains weekly, up to today" {
  days = sessions_of(sample_club(date("2027-03-01")), "sample-0").map(session => session.day)
  expect days.size == 8 and days[0] == date("2027-01-11") and days[7] == date("2027-03-01")
}

test "each of the sample's kickers has two kinds, and Mick's feet drift opposite ways" {
  sample = sample_club(date("2027-03-01"))
  for kicker in sample.kickers {
    expect skills_in(kicks_in(sessions_of(sample, kicker.id))).size == 2
  }

  micks = kicks_in(sessions_of(sample, "sample-2"))
  expect Skill.of(micks, :right_set_shot).profile.aim.drift < -10
  expect Skill.of(micks, :left_set_shot).profile.aim.drift > 10
}
