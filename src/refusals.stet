// Each 409 that this program gives, and what the crew is told about it.
//
// The code that finds the reason fails with a `Refusal`, and the route replies with `explained`. A
// request that's wrong in itself gets 400, which is worded where it's read. The server library
// words the rest, such as a 404 or a key that's used again.
import error
import ./entries { Event }
import ./units { metres }

pub type Refusal =
  | id_taken
  | in_future
  | no_wear_row
  | before_installation
  | haul_differs
  | haul_too_long
  | already_entered
  | clock_behind(latest_haul: Moment)
  | out_of_order(OutOfOrder)
  | too_late
  | later_haul_too_long
  | stretch_past_end
  | cut_leaves_nothing
  | refit_leaves_nothing
  | trim_leaves_nothing
  | step_too_small(smallest: Int)
  | nothing_to_go_by

// `failed_since` counts the failed inspections that are dated after the refused event.
pub data OutOfOrder { event: Event, last_at: Moment, failed_since: Int }

pub fn Refusal.explained(self) -> error.Error {
  match self {
    :id_taken => error.conflict("A rope has that id.", code: "id_taken")
    :in_future => error.conflict("That time is in the future.", code: "in_future")
    :no_wear_row =>
      error.conflict("A pulley is larger than every row of the wear table.", code: "no_wear_row")

    // Hauls
    :before_installation =>
      error.conflict("The rope wasn't yet installed.", code: "before_installation")
    :haul_differs => error.conflict("Another haul started at that time.", code: "haul_differs")
    :haul_too_long =>
      error.conflict("The haul pays out more rope than there was.", code: "rope_too_short")

    // Entries
    :already_entered => error.conflict(
      "That was already entered for that time. If it really is new work, give it a later `at`.",
      code: "already_entered",
    )
    :clock_behind(latest_haul) => error.conflict(
      "Check the clocks. The server's hasn't passed the latest haul's start, {latest_haul}.",
      code: "clock_behind",
    )
    :out_of_order(late) => error.conflict(how_to_post_again(late), code: "out_of_order")
    :too_late => error.conflict(
      "Too many hauls have been posted since that time. Post a failed inspection again without `at`. If it had none, check the clocks.",
      code: "too_late",
    )
    :later_haul_too_long =>
      error.conflict("A later haul paid out more than that leaves.", code: "rope_too_short")
    :stretch_past_end =>
      error.conflict("The stretch goes past the end of the rope.", code: "rope_too_short")
    :cut_leaves_nothing => error.conflict("A cut has to leave some rope.", code: "nothing_left")
    :refit_leaves_nothing => error.conflict("A refit has to leave some rope.", code: "nothing_left")

    // What-ifs and trim plans
    :trim_leaves_nothing => error.conflict("A trim has to leave some rope.", code: "nothing_left")
    :step_too_small(smallest) => error.conflict(
      "That step is too small for this rope. The smallest that will do is {metres(smallest)} m.",
      code: "step_too_small",
    )
    :nothing_to_go_by => error.conflict(
      "No replayed haul wears this rope, so there's no telling how many it can take. Try more `hauls`, or leave out `want_hauls`.",
      code: "nothing_to_go_by",
    )
  }
}

// Work that goes in after a failed inspection moves its flag, or cuts it off, though the crew
// measured that stretch on the rope as the work had left it. So they have to fail it again.
fn how_to_post_again(late: OutOfOrder) -> error.Sentence {
  if late.event is not :cut(_) | :reversal | :refit(_) {
    return "The log already has a later entry. Post an inspection again without `at`, measured as the rope now lies."
  }

  first_step: error.Sentence = "The log's last entry is later, at {late.last_at}. Post the work again with that `at`, naming the ends as they were then."

  match late.failed_since {
    0 => first_step
    1 => "{first_step} 1 failed inspection is dated after the work, so fail that stretch again afterwards, without `at`, measured as the rope now lies."
    else => "{first_step} {late.failed_since} failed inspections are dated after the work, so fail those stretches again afterwards, without `at`, measured as the rope now lies."
  }
}

// How far a caller's clock may be ahead of the server's.
const clock_allowance = 5m

pub fn refuse_future(at: Moment, now: Moment) {
  if at > now + clock_allowance { fail Refusal.in_future }
}
