// Follows the jobs' waits from one to the next.
import graph
import ./jobs { Job, Name }

// Returns jobs that each wait for the next, and whose last waits for the first.
pub fn find_cycle(listed: [Job]) -> List<Name>? {
  waits = listed.flat_map(job => job.after.map(other => (copy job.name, copy other.name)))
  match graph.dependency_order(listed.map(job => copy job.name), waits) {
    :cycle(names) => names
    :sorted(_) => none
  }
}

// Returns the goal and the jobs that it waits for, directly or through others, or none if no job
// has that name.
pub fn needed_for(goal: Str, listed: [Job]) -> Set<Name>? {
  found = try listed.first_where(job => job.name == goal)
  waits = Map.of(listed, job => (copy job.name, job.awaited()))
  graph.reachable([copy found.name], name => copy waits[name])
}
