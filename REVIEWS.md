# Reviews

## 2027-01-08, at 6c70d01
One small bug, in the order of turns. It loses and repeats no work.

**Tried, on the built program:** both sides of each clock limit; refused confirmations; odd times, periods, names and offers; state that's cut short, linked, removed or unwritable; commands that hang, leave processes, flood their log or call chores; five signals to a busy caller; 20 callers racing 39 skips along a chain of three jobs; 100 callers on 200 jobs; a chain of 1,000 jobs; and a year of hourly periods. Jumps and reboots were staged by editing clock/anchor.json. No real power cut or full disk was tried.

### Bug: after two callers overlap, the job started most recently can go first
**Input.** Confirm the clock, with three daily `catch_up` jobs in this order:

| Job | Owes | `time_limit` | `command` |
|-|-|-|-|
| `slow` | 1 day | 3s | `sleep 2` |
| `b` | 38 days | 1s | `sleep .3` |
| `c` | 38 days | 1s | `sleep .3` |

    chores run --for 3.2s &    # runs slow, and then b
    sleep .2
    chores run --for 2.1s      # runs b, c, b, c, and ends while slow is running
    wait
    chores run --for 1s        # has room for one job

**Right answer.** The last call runs `c`. NOTES.md says that turns begin with the job "that was started longest ago", and `b` has just run.

**What it did.** It ran `b` again, on both of two tries, so `b` has had four periods and `c` two. Before that call, the saved `turn` was 2 for `b` and 5 for `c`.

### For the owner to decide
Each of these was seen, and could hurt, but may be what you want.

1. **Should a `run_once` job be able to skip just its bad day?** It owed January 1 to 7, and failed on any run that covered the 3rd. Skipping the 3rd was refused. To get past it, the 1st and 2nd had to be skipped too, and `prune` then ran for those two good days, which had no summary. This is the open question in NOTES.md.
2. **Should a skip release a deletion that's further down a chain?** `prune` waited for `upload`, and `upload` for a failing `summary`. After `skip upload`, `prune` ran for a day that `summary` still owed. Naming both jobs in `prune`'s `after` is the way round it, but README.md doesn't advise that.
3. **Should a caller that's at work notice an edit of the jobs?** While `summary` was on its first day of three, `prune` was given `"after": ["summary"]`. That caller then ran `prune` for all three days. Neither README.md nor NOTES.md says that the jobs are read just once for each call.
4. **Should a `confirm` that can't get the clock's lock hold deletions?** With that lock held for 11 s, by flock(1), a `confirm` that was 2 days off said only "it's busy", and exited with 1. The next `run` started a deletion job, and exited with 0.
5. **Should a call with a mistake in it still remember a jump?** With the clock 2 days ahead, `skip` with a misspelled job exited with 2. After a reboot the lead passed as a shutdown, and `prune` ran. NOTES.md allows this.
6. **Should the report say that a job was completed ahead of time?** With the counted time 2 days past the clock, as after a wrong date was believed and then put right, a daily `run_once` job completed two days of the future. After `confirm`, the report only gave its next due date.
7. **Should the report say `ready` for a job that no offer will start?** A `prune` with a 3m limit had two days released, behind a `summary` that failed at once on the third. Four calls of `run --for 3m`, one with `--only prune`, each left in under 0.1 s without running or mentioning it. `--for 181s` ran it. A job whose limit is over every offer is also `ready`.
8. **Should idle time count as shutdown?** It's measured from the last check, so 2 days on with no caller and 1.5 days off need a confirmation under `longest_shutdown: 3d`. NOTES.md says so, but its rule 9 reads otherwise.
9. **Are these ways to run a period twice acceptable?** Renaming a job repeated all its periods without a warning. Two commands of one job ran at once after its folder was removed during a run, and also after both the caller and its supervisor were killed, when the command had closed descriptor 3.
10. **Should jobs/NAME/work be able to link to another disk?** With a link that leads out of the state folder, `run` fails the job with "access is denied", while the report calls it `ready` and exits with 0. A link to the whole state folder works.
