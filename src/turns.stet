// Decides which job goes first, so that neither a backlog nor a failing job can take every offer.
//
// Each start of a job takes a *turn*, a number that's higher than any before it, and the job with
// the lowest goes next. A date wouldn't do, since dates can go back. Turns are kept in three
// places:
//
// - A job's progress has the turn of its latest start. Only these outlast a power cut.
// - `Turns` has the highest that this caller has read in any job's progress.
// - clock/turn has the latest that any caller has taken, which may be since that reading. So only
//   callers that are still alive need that file, and it isn't synced.
//
// A new turn comes after the last two, and so after every job's.
must not panic

import ./jobs { Job, Records }
import ./progress { Progress }
import ./store { Store }

pub type Turns { highest_read: Size }

pub fn Turns.new() -> Turns { Turns { highest_read: 0 } }

// This needs the progress of every job, including those that `--only` leaves out.
pub fn Turns.note(edit self, records: Records) {
  for _, record in records { @highest_read = max(@highest_read, record.turn) }
}

pub fn Turns.take_next(self, state: Store) -> Size {
  held = state.lock_clock()
  turn = progress.next_count(max(@highest_read, held.load_turn()))
  held.save_turn(turn)
  turn
}

// A job that could start when a round began, and the turn that it had then.
pub data Candidate { job: Job, is_partial: Bool, turn: Size }

// Partial runs come last. Otherwise the job that has waited longest comes first.
pub fn in_order(candidates: [Candidate]) -> List<Candidate> {
  candidates.sorted_by(next => (next.is_partial, next.turn))
}

// If another caller has started the job meanwhile, the rest of the round has now waited longer.
pub fn Candidate.has_lost_its_place(self, current: Progress) -> Bool { current.turn != @turn }
