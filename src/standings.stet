// Where each contest stands, for coaches and coordinators alike.
import server/backend { User }
import ../share/places { Status }
import ./access
import ./state { Contest, Stage, State }

// What has become of a contest's places. The three add up to all of them.
pub data Tally { accepted: Int, offered: Int, unfilled: Int }

pub data Summary { key id: Text, title: Text, stage: Stage, entrant_count: Int, tally: Tally }

// Newest first.
export query overview(user: User, db: State) -> List<Summary> {
  viewer = access.viewer(db, user)
  access.contest_ids(db, viewer).map(id => {
    contest = access.contest(db, viewer, id)
    Summary {
      id,
      title: contest.details.title,
      stage: contest.stage,
      entrant_count: contest.list.entrants.size,
      tally: tally(contest),
    }
  })
}

fn tally(contest: Contest) -> Tally {
  (accepted, offered) = (count(contest, :accepted), count(contest, :offered))
  Tally { accepted, offered, unfilled: contest.list.limits.places - accepted - offered }
}

fn count(contest: Contest, status: Status) -> Int {
  contest.list.entrants.count(it => it.status == status)
}
