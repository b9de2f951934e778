// Tells coaches by email that their school's offers have changed, that a student who has accepted
// has been renamed, or what has become of their early answers. No mail names a student.
import error
import json { Json }
import smtp
import server/backend { Tx }
import server/jobs
import server/mail
import ../share/moves { Move }
import ./mail_settings
import ./state { database, State }

// `renamed_at` is the coach's school, if one of its accepted students was renamed.
data Notice {
  coach_id: Text,
  contest_id: Text,
  renamed_at: Text? = none,
  is_announcement: Bool = false,
  early: EarlyNews? = none,
}

Notice is Json { is_saved = true }

// How many of a school's early answers one change used or dropped, or renamed the student of.
pub data EarlyNews {
  school: Text,
  accepted: Int = 0,
  declined: Int = 0,
  dropped: Int = 0,
  renamed: Int = 0,
}

pub EarlyNews is Json

data News {}

News is jobs.Queue {
  name = "news"
  Value = Notice
}

// Whoever made the change already knows. A school that's in several lists gets one mail.
pub fn tell_schools(
  db: State,
  edit tx: Tx,
  contest_id: Str,
  with_news: [Text],
  with_renames: [Text],
  early_news: Map<Text, EarlyNews>,
  is_announcement: Bool,
) {
  for school_id in Set.of(with_news + with_renames + early_news.keys()) {
    early = copy early_news.get(school_id)
    renamed_at = if with_renames.has(school_id) { some(copy school_id) } else { none }
    for coach_id in db.coaches.all_with_key(it => it.school, school_id).keys() {
      if coach_id != tx.user_id {
        News {}.add(edit tx, coach_id, Notice {
          coach_id,
          contest_id,
          renamed_at,
          is_announcement,
          early,
        })
      }
    }
  }
}

// Whether an offer was made, or was taken back with no answer.
pub fn is_news(move: Move) -> Bool {
  move.now == :offered or (move.was is :offered and move.now is not some(:accepted | :declined))
}

// Runs until the server stops.
pub fn send_queued() {
  News {}.run_calls(database, :one_peer, job => send(job.value))
}

// The mail is written as it's sent, so one that was held up isn't out of date.
fn send(notice: Notice) {
  // account_mail logs what's wrong with the settings. The app works without this mail.
  (mailer, site_url) = (mail_settings.mailer(), mail_settings.site_url()) catch _ { return }
  (subject, news) = news_for(database.state(), notice) else return
  coach = database.members().get(notice.coach_id) else return
  address = smtp.Address.parse_international(coach.name)
    else fail jobs.give_up(error.other("a coach's address can't be mailed"))

  link: Href = "{site_url}/contests/{notice.contest_id}"
  message = smtp.Mail {
    sender: smtp.Mailbox { name: "", address: mailer.sender },
    to: [smtp.Mailbox { name: "", address }],
    subject,
    text: "{news}\n\nSee where each of your students stands:\n{link}\n",
  }

  with mail.Transport = mailer.relay { jobs.require_sent(mail.try_send("", message)) }
}

// Gives a subject and a text, or none if they no longer coach a school.
fn news_for(db: State, notice: Notice) -> (Text, Text)? {
  school_id = try db.coaches.get(notice.coach_id)
  (school, contest) = (try db.schools.get(school_id), try db.contests.get(notice.contest_id))
  offers = contest.list.entrants.count(it => it.school == school_id and it.status is :offered)
  news: Text = if offers == 0 {
    "{school.name} has no offer to answer at the moment."
  } else {
    "{school.name} has {offers.with_noun("offer", "offers")} of a place at regionals to answer."
  }

  renaming: Text = if notice.renamed_at == school_id {
    "A coordinator has changed the name of a student who accepted a place for {school.name}. Please check it in the contest's history.\n\n"
  } else {
    ""
  }

  var text = renaming
  if notice.early is some(early) and early.school == school_id {
    text += early_text(early, school.name)
  }

  text += news
  if notice.is_announcement {
    text += "\n\nIf you already know whether a student who is waiting could go, give them an early answer. It's used as soon as a place is passed down to them."
  }

  ("News from {contest.details.title.lines().join(" ")}", text)
}

fn early_text(early: EarlyNews, school: Str) -> Text {
  var text = ""
  if early.accepted + early.declined > 0 {
    text += "Early answers from {school} have been used: {early.accepted.with_noun("place", "places")} accepted and {early.declined} declined.\n\n"
  }

  if early.dropped > 0 {
    text += "A correction has dropped {early.dropped.with_noun("early answer", "early answers")} from {school}, by removing a student or moving them to another school.\n\n"
  }

  if early.renamed > 0 {
    text += "A coordinator has changed the name of {early.renamed.with_noun("student", "students")} with an early answer from {school}. Please check it in the contest's history.\n\n"
  }

  text
}
