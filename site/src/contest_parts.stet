// Small views that the list of contests and a contest's own screen share.
import ../../share/places { Status }
import ../../src/standings { Tally }
import ../../src/state { Stage }
import ./wording

pub view StageBadge(stage: Stage) {
  match stage {
    :draft => <span class="badge">"Draft"</span>
    :open => <span class="badge primary">"Offers out"</span>
    :final => <span class="badge success">"Final"</span>
  }
}

pub view StatusBadge(status: Status, stage: Stage) {
  <span class="badge is-{status.name}">{wording.status(status, stage)}</span>
}

// Draws a block for each place, colored by what has become of it, and says the same in words.
pub view Seats(tally: Tally, stage: Stage) {
  live total = tally.accepted + tally.offered + tally.unfilled

  <figure class="seats">
    <div class.crowded={@total > 60} aria-hidden="true">
      for i in 0..tally.accepted { <i class="seat accepted"></i> }
      for i in 0..tally.offered { <i class="seat offered"></i> }
      for i in 0..tally.unfilled { <i class="seat"></i> }
    </div>
    <figcaption>
      if stage is not :draft { <span class="accepted">"{tally.accepted} accepted"</span> }
      if stage is :draft { <span class="offered">"{tally.offered} to be offered"</span> }
      if stage is :open {
        <span class="offered">"{tally.offered} awaiting an answer"</span>
      }
      if tally.unfilled > 0 { <span>"{tally.unfilled} unfilled"</span> }
    </figcaption>
  </figure>
}
