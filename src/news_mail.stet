// Tells coaches by email that their school's offers have changed, that a student who has accepted
// has been renamed, or what has become of their early answers. No mail names a student.
import error
import json { Json }
import smtp
import server/backend { Tx }
import server/jobs
import server/mail
import ../share/moves { Move }
import ../share/places { Entrant }
import ./mail_settings
import ./state { database, EarlyAnswers, Event, GivenEarly, Rename, State }

// `renamed_at` is the coach's school, if one of its accepted students was renamed.
data Notice {
  coach_id: Text,
  contest_id: Text,
  renamed_at: Text? = none,
  is_announcement: Bool = false,
  early: EarlyNews? = none,
}

Notice is Json { is_saved = true }

// How many of a school's early answers one change used or dropped, or renamed the student of.
pub data EarlyNews {
  school: Text,
  accepted: Int = 0,
  declined: Int = 0,
  dropped: Int = 0,
  renamed: Int = 0,
}

pub EarlyNews is Json

data News {}

News is jobs.Queue {
  name = "news"
  Value = Notice
}

// Queues one mail for each coach whose school has news, except the one who made the change.
// `entrants` is the list after the event, and `ended` has the early answers that it ended.
pub fn tell_coaches(
  db: State,
  edit tx: Tx,
  contest_id: Str,
  entrants: [Entrant],
  event: Event,
  ended: Map<Int, GivenEarly>,
) {
  with_news = schools_to_tell(entrants, event)
  with_renames = schools_of_renamed(entrants, event.renames)
  with_early = early_news(db.early_answers, contest_id, event, ended)
  for school_id in Set.of(with_news + with_renames + with_early.keys()) {
    early = copy with_early.get(school_id)
    renamed_at = if with_renames.has(school_id) { some(copy school_id) } else { none }
    for coach_id in db.coaches.all_with_key(it => it.school, school_id).keys() {
      if coach_id != tx.user_id {
        News {}.add(edit tx, coach_id, Notice {
          coach_id,
          contest_id,
          renamed_at,
          is_announcement: event.action is :sent,
          early,
        })
      }
    }
  }
}

fn schools_to_tell(entrants: [Entrant], event: Event) -> List<Text> {
  if event.action is :sent { return entrants.map(it => copy it.school) }
  event.moves.filter(is_news).map(it => copy it.school)
}

// Whether an offer was made, or was taken back with no answer.
fn is_news(move: Move) -> Bool {
  move.now == :offered or (move.was is :offered and move.now is not some(:accepted | :declined))
}

// Only for students who have accepted.
fn schools_of_renamed(entrants: [Entrant], renames: [Rename]) -> List<Text> {
  entrants
    .filter(entrant => entrant.status is :accepted and renames.any(it => it.id == entrant.id))
    .map(it => copy it.school)
}

// By each school's id. `standing` has the early answers that are left after the event.
fn early_news(
  standing: EarlyAnswers,
  id: Str,
  event: Event,
  ended: Map<Int, GivenEarly>,
) -> Map<Text, EarlyNews> {
  var by_school = Map<Text, EarlyNews>()
  for move in event.moves {
    given = ended.get(move.id) else continue

    // A coach's own answer to an offer replaces the early one, and doesn't use it.
    if move.school != given.school or (event.action is :answered and move.was is :offered) {
      continue
    }

    edit news = by_school.get_or_insert(given.school, EarlyNews { school: given.school })
    if move.now is none {
      news.dropped += 1
    } else if given.answer is :yes {
      news.accepted += 1
    } else {
      news.declined += 1
    }
  }

  for rename in event.renames {
    given = standing.get((id, rename.id)) else continue
    by_school.get_or_insert(given.school, EarlyNews { school: given.school }).renamed += 1
  }

  by_school
}

// Runs until the server stops.
pub fn send_queued() {
  News {}.run_calls(database, :one_peer, job => send(job.value))
}

// The mail is written as it's sent, so one that was held up isn't out of date.
fn send(notice: Notice) {
  // account_mail logs what's wrong with the settings. The app works without this mail.
  (mailer, site_url) = (mail_settings.mailer(), mail_settings.site_url()) catch _ { return }
  (subject, news) = news_for(database.state(), notice) else return
  coach = database.members().get(notice.coach_id) else return
  address = smtp.Address.parse_international(coach.name)
    else fail jobs.give_up(error.other("a coach's address can't be mailed"))

  link: Href = "{site_url}/contests/{notice.contest_id}"
  message = smtp.Mail {
    sender: smtp.Mailbox { name: "", address: mailer.sender },
    to: [smtp.Mailbox { name: "", address }],
    subject,
    text: "{news}\n\nSee where each of your students stands:\n{link}\n",
  }

  with mail.Transport = mailer.relay { jobs.require_sent(mail.try_send("", message)) }
}

// Gives a subject and a text, or none if they no longer coach a school.
fn news_for(db: State, notice: Notice) -> (Text, Text)? {
  school_id = try db.coaches.get(notice.coach_id)
  (school, contest) = (try db.schools.get(school_id), try db.contests.get(notice.contest_id))
  offers = contest.list.entrants.count(it => it.school == school_id and it.status is :offered)
  news: Text = if offers == 0 {
    "{school.name} has no offer to answer at the moment."
  } else {
    "{school.name} has {offers.with_noun("offer", "offers")} of a place at regionals to answer."
  }

  renaming: Text = if notice.renamed_at == school_id {
    "A coordinator has changed the name of a student who accepted a place for {school.name}. Please check it in the contest's history.\n\n"
  } else {
    ""
  }

  var text = renaming
  if notice.early is some(early) and early.school == school_id {
    text += early_text(early, school.name)
  }

  text += news
  if notice.is_announcement {
    text += "\n\nIf you already know whether a student who is waiting could go, give them an early answer. It's used as soon as a place is passed down to them."
  }

  ("News from {contest.details.title.lines().join(" ")}", text)
}

fn early_text(early: EarlyNews, school: Str) -> Text {
  var text = ""
  if early.accepted + early.declined > 0 {
    text += "Early answers from {school} have been used: {early.accepted.with_noun("place", "places")} accepted and {early.declined} declined.\n\n"
  }

  if early.dropped > 0 {
    text += "A correction has dropped {early.dropped.with_noun("early answer", "early answers")} from {school}, by removing a student or moving them to another school.\n\n"
  }

  if early.renamed > 0 {
    text += "A coordinator has changed the name of {early.renamed.with_noun("student", "students")} with an early answer from {school}. Please check it in the contest's history.\n\n"
  }

  text
}
