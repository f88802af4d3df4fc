# Reviews

## 2027-01-08, at 6c70d01
One small bug, in the order of turns. It loses and repeats no work.

**Tried, on the built program:** both sides of each clock limit; refused confirmations; odd times, periods, names and offers; state that's cut short, linked, removed or unwritable; commands that hang, leave processes, flood their log or call chores; five signals to a busy caller; 20 callers racing 39 skips along a chain of three jobs; 100 callers on 200 jobs; a chain of 1,000 jobs; and a year of hourly periods. Jumps and reboots were staged by editing clock/anchor.json. No real power cut or full disk was tried.

### Bug: after two callers overlap, the job started most recently can go first
**Input.** Confirm the clock, with three daily `catch_up` jobs in this order:

| Job | Owes | `time_limit` | `command` |
|-|-|-|-|
| `slow` | 1 day | 3s | `sleep 2` |
| `b` | 38 days | 1s | `sleep .3` |
| `c` | 38 days | 1s | `sleep .3` |

    chores run --for 3.2s &    # runs slow, and then b
    sleep .2
    chores run --for 2.1s      # runs b, c, b, c, and ends while slow is running
    wait
    chores run --for 1s        # has room for one job

**Right answer.** The last call runs `c`. NOTES.md says that turns begin with the job "that was started longest ago", and `b` has just run.

**What it did.** It ran `b` again, on both of two tries, so `b` has had four periods and `c` two. Before that call, the saved `turn` was 2 for `b` and 5 for `c`.

### For the owner to decide
Each of these was seen, and could hurt, but may be what you want.

1. **Should a `run_once` job be able to skip just its bad day?** It owed January 1 to 7, and failed on any run that covered the 3rd. Skipping the 3rd was refused. To get past it, the 1st and 2nd had to be skipped too, and `prune` then ran for those two good days, which had no summary. This is the open question in NOTES.md.
2. **Should a skip release a deletion that's further down a chain?** `prune` waited for `upload`, and `upload` for a failing `summary`. After `skip upload`, `prune` ran for a day that `summary` still owed. Naming both jobs in `prune`'s `after` is the way round it, but README.md doesn't advise that.
3. **Should a caller that's at work notice an edit of the jobs?** While `summary` was on its first day of three, `prune` was given `"after": ["summary"]`. That caller then ran `prune` for all three days. Neither README.md nor NOTES.md says that the jobs are read just once for each call.
4. **Should a `confirm` that can't get the clock's lock hold deletions?** With that lock held for 11 s, by flock(1), a `confirm` that was 2 days off said only "it's busy", and exited with 1. The next `run` started a deletion job, and exited with 0.
5. **Should a call with a mistake in it still remember a jump?** With the clock 2 days ahead, `skip` with a misspelled job exited with 2. After a reboot the lead passed as a shutdown, and `prune` ran. NOTES.md allows this.
6. **Should the report say that a job was completed ahead of time?** With the counted time 2 days past the clock, as after a wrong date was believed and then put right, a daily `run_once` job completed two days of the future. After `confirm`, the report only gave its next due date.
7. **Should the report say `ready` for a job that no offer will start?** A `prune` with a 3m limit had two days released, behind a `summary` that failed at once on the third. Four calls of `run --for 3m`, one with `--only prune`, each left in under 0.1 s without running or mentioning it. `--for 181s` ran it. A job whose limit is over every offer is also `ready`.
8. **Should idle time count as shutdown?** It's measured from the last check, so 2 days on with no caller and 1.5 days off need a confirmation under `longest_shutdown: 3d`. NOTES.md says so, but its rule 9 reads otherwise.
9. **Are these ways to run a period twice acceptable?** Renaming a job repeated all its periods without a warning. Two commands of one job ran at once after its folder was removed during a run, and also after both the caller and its supervisor were killed, when the command had closed descriptor 3.
10. **Should jobs/NAME/work be able to link to another disk?** With a link that leads out of the state folder, `run` fails the job with "access is denied", while the report calls it `ready` and exits with 0. A link to the whole state folder works.

## 2027-01-08, a second review, at 3cda46a
One new bug: a caller that the terminal suspends enforces no time limit, and keeps its job locked. The code hasn't changed since the review above, so its findings stand too.

**Tried, on the built program:** callers in an interactive shell, with Ctrl-Z, `bg`, Ctrl-S, `Ctrl-\`, a second Ctrl-C, a logout and `disown`; closed and full output, blocked signals, few descriptors and odd environments; commands that use the terminal or signal their own group; killing the supervisor alone; replacing the program during a run; odd state paths; fractional schedules; edits of `from` and progress.json; two jobs files; a slow disk; 2,071 periods beside 1,000 idle jobs; and 300 jobs that each wait for all before them. In 986 runs, strace was set to fail or kill at one system call each. Shutdowns and a suspend were staged by editing clock/anchor.json. No real reboot, suspend, power cut or second account was tried.

In one of those runs, `exit 1` was saved as a success, and released a deletion. The fault was EIO on a read of the local socket to the toolchain's supervisor. I found no way to cause that without strace, so I don't count it as a bug.

### Bug: a caller that the terminal suspends lets its command run on, and keeps the job
**Input.** Confirm the clock, with one daily `catch_up` job that owes a day. Its `time_limit` is 2s, and its `command` is `sleep 12; touch finished`. Put this in wake.sh:

    chores run --for 3s &
    sleep 1; read answer

In an interactive bash, enter `sh wake.sh &`, and wait 20 s. The terminal suspends the script when it reads from the background.

**Right answer.** The command is stopped after 2 s, the attempt fails, and the next caller can have the job. README.md says that a job "is stopped if it takes longer" than its limit, and advises the `&` in a script.

**What it did.** On both of two tries, the command ran for all 12 s, and made `finished`. At 20 s the report still said `running`, and another `run` did nothing. Both exited with 0. After `fg`, the first caller printed `done`.

The same happened when a script that was waiting for input in the foreground got Ctrl-Z and then `bg`. The job stayed locked until `fg` or a logout. Ctrl-Z alone is ignored, as NOTES.md says.

### For the owner to decide
Each of these was seen, and could hurt, but may be what you want. The numbers go on from the list above.

11. **Should `longest_shutdown` limit a suspend or hibernation too?** With the clock and the uptime both a year on, in the same boot, the clock was trusted and `prune` ran. Linux may take the length of a sleep from the hardware clock, and adds it to both. So if the station sleeps to save power, a wrong date on waking can go unnoticed. Neither README.md nor NOTES.md mentions this.
12. **Should a `from` in the future release a deletion?** With `summary`'s `from` mistyped as 2072 for 2027, `prune` ran for January 1 to 7, which had no summaries, and `run` exited with 0. README.md allows this.
13. **Should two jobs files be able to share a state folder?** They do, unless `--state` is given. Each had its own `prune`, and once one had run, the other's day counted as done. Also, a 2-day shutdown held a deletion under `longest_shutdown: 1h`, but not if a `report` on the other file, with the default, came first.
14. **Should a number in `done_until` count as damage?** README.md says to correct that field by hand, but gives no format. With `1799366400`, which is January 8 as `date +%s` prints it, all seven completed days ran again without a warning.
15. **Should moving `from` earlier bring in the earlier periods?** After January 7 was completed, `from` went from the 7th to the 1st. Those six days didn't run, and the report said that nothing was owed.
16. **Should a refused `confirm` stop a deletion that's about to start?** With each sync slowed to 0.5 s, a deletion started 1 s after the refused `confirm` had exited. README.md names this gap.
17. **Is a second enough to start in, on a slow disk?** With each sync slowed to 150 ms, three calls of `run --for 3m` each passed over the only job, whose limit was 3m, and said nothing. The report called it `ready`, as in 7.
18. **Should a command's `> /dev/stderr` erase its log?** After `echo first line; echo oops > /dev/stderr; echo third`, the log held `oops`, six NUL bytes and `third`. A shell's own `> log 2>&1` does the same.
19. **Should moving `from` later clear the attempts, as `skip` does?** After three failures on January 1, `from` was moved to the 5th. The report said `attempt 3 exited with 1` beside the 5th, which had never been tried.
