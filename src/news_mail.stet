// Tells coaches by email that their school's offers have changed. No mail names a student.
import error
import json { Json }
import smtp
import server/backend { Tx }
import server/jobs
import server/mail
import ../share/moves { Move }
import ./mail_settings
import ./state { database, State }

data Notice { coach_id: Text, contest_id: Text }
Notice is Json { is_saved = true }

data News {}

News is jobs.Queue {
  name = "news"
  Value = Notice
}

// Whoever made the change already knows.
pub fn tell_schools(db: State, edit tx: Tx, contest_id: Str, school_ids: [Text]) {
  for school_id in Set.of(school_ids) {
    for coach_id in db.coaches.all_with_key(it => it.school, school_id).keys() {
      if coach_id != tx.user_id {
        News {}.add(edit tx, coach_id, Notice { coach_id, contest_id })
      }
    }
  }
}

// Whether an offer was made, or was taken back with no answer.
pub fn is_news(move: Move) -> Bool {
  move.now == :offered or (move.was is :offered and move.now is not some(:accepted | :declined))
}

// Runs until the server stops.
pub fn send_queued() {
  News {}.run_calls(database, :one_peer, job => send(job.value.coach_id, job.value.contest_id))
}

// The mail is written as it's sent, so one that was held up isn't out of date.
fn send(coach_id: Str, contest_id: Str) {
  // account_mail logs what's wrong with the settings. The app works without this mail.
  (mailer, site_url) = (mail_settings.mailer(), mail_settings.site_url()) catch _ { return }
  (subject, news) = news_for(database.state(), coach_id, contest_id) else return
  coach = database.members().get(coach_id) else return
  address = smtp.Address.parse_international(coach.name)
    else fail jobs.give_up(error.other("a coach's address can't be mailed"))

  link: Href = "{site_url}/contests/{contest_id}"
  message = smtp.Mail {
    sender: smtp.Mailbox { name: "", address: mailer.sender },
    to: [smtp.Mailbox { name: "", address }],
    subject,
    text: "{news}\n\nSee where each of your students stands:\n{link}\n",
  }

  with mail.Transport = mailer.relay { jobs.require_sent(mail.try_send("", message)) }
}

// Gives a subject and a text, or none if they no longer coach a school.
fn news_for(db: State, coach_id: Str, contest_id: Str) -> (Text, Text)? {
  school_id = try db.coaches.get(coach_id)
  (school, contest) = (try db.schools.get(school_id), try db.contests.get(contest_id))
  offers = contest.list.entrants.count(it => it.school == school_id and it.status is :offered)
  news: Text = if offers == 0 {
    "{school.name} has no offer to answer at the moment."
  } else {
    "{school.name} has {offers.with_noun("offer", "offers")} of a place at regionals to answer."
  }

  ("News from {contest.details.title.lines().join(" ")}", news)
}
