# Notes

## Rules that must always hold
1. A job's periods run oldest first. Neither the clock nor waiting for other jobs ever makes it repeat a completed period or leave one out. A period is left out only if I skip that very period, and only the oldest that's owed can be skipped.
2. A suspicious forward jump starts no catch-up or deletion job until I confirm it. Waiting or rebooting doesn't confirm it. That includes a lead from a sleep of over `longest_shutdown` plus 5 minutes, and any lead of over 5 minutes once the clock has been found behind or ahead, until it's trusted again.
3. After a refused confirmation, no caller's next check lets a catch-up or deletion job start, until a confirmation succeeds.
4. A shutdown within `longest_shutdown`, from a clock that was trusted and undisputed, needs no confirmation.
5. Only one caller works on a job at a time, even if a caller is killed.
6. A period counts as completed only if its command succeeded.
7. A caller starts only jobs that fit in what's left of the time it offered.
8. No command starts for a period unless every job in its `after` has reached that period's end.
9. `skip` starts no command. Once it has said that a period is skipped, that job's command never starts for it, even after a power cut. The jobs that wait are released as if it had been completed.
10. `skip` reads the report's SINCE as exactly the start of the oldest owed period.
11. A job with a number in `done_until` runs nothing and releases nothing.

## Other rules
### The clock
- Nothing runs before the first confirmation. After it, a wrong date is believed if it's within 5 minutes, or within `longest_shutdown` (3 days unless it's set) on top of that across a shutdown, and nothing has put the clock in doubt.
- A jump doesn't stop a command that's already running.
- Small steps of the clock add up within a boot, and are a jump once they pass 5 minutes.
- A shutdown and a sleep in the boot after it are each measured against `longest_shutdown` by themselves. If the sleep is too long, the shutdown isn't allowed for either.
- A sleep or a jump after a boot's last saved check counts as part of the shutdown. A call with a bad jobs file, an unknown name after `--only` or `skip`, or a full disk saves no check.
- `report` checks the clock as `run` does, and a jump that it sees is remembered. A caller that a signal stops checks it once more, and may wait up to 5 s to do so. It gives up 10 s after the signal, even if cutting a huge log has left no time for that.
- A refused `confirm` checks the clock too, with no allowance for a shutdown. So if it's a boot's first call, the time switched off counts as a jump, and other jobs go by the counted time. It reads the jobs file only to judge a sleep, and if it can't use that file, counts no sleep of over 5 minutes.
- While a refusal stands, other jobs go by the clock as usual, and a command that's running may finish. `run` and `report` say that a confirmation was refused, and exit with 3 unless something failed. A TIME that can't be read holds nothing.
- A refusal is saved even on a full disk, so long as an empty file can be made. If it can't be, `confirm` says that it may hold no jobs.
- A record of the time from an older version doesn't say how long the machine had been awake, so it may cost one confirmation in the same boot.

### Offers and turns
- An offer runs from the start of the call, and time spent waiting comes out of it. A job that doesn't fit is left for the next caller. That isn't a failure: `run` says nothing of it, and the report calls it ready.
- A job that couldn't be claimed or saved doesn't count as the caller's first command, which may have the whole offer.
- Stopping a command, saving state and waiting up to 10 s at a time for the clock's lock can take a caller past its offer, however short that is.
- Jobs that may start take turns in rounds, one period each, starting with the one that was started longest ago. One that's released during a round, or that another caller starts during it, joins the next. Runs under `--only` count as turns too.
- A caller passes over a job that another holds, and leaves when there's nothing more that it can start. `skip` holds its job for an instant, even if it then skips nothing, and `report` does so with an interrupted job, to see whether it's running.
- A caller doesn't retry a job that failed for it, even if that period is then skipped. There's no limit on tries by later callers.
- `turn` and `attempts` stop growing at 2^56, which only an edited progress.json reaches. Jobs whose turns have got there go in the order of the jobs file, until their progress is mended and clock/turn is removed.

### Commands
- A period is tried again if its success can't be saved, or if its caller gets a signal before it has seen the command exit.
- A command starts in jobs/NAME/work/ of the state folder.
- Chores ignores Ctrl-Z. A terminal can suspend it only in its first instants, before it holds any lock.
- Ctrl-C, SIGTERM, SIGHUP and a caller's death all stop its command. A command that's stopped gets SIGTERM, and SIGKILL 2 s later.
- Processes that a command leaves behind have a second to end. After that they're killed, and the command fails.
- Chores sets `CHORES_RESTARTED` when it starts itself again, and doesn't do so if that's already set. Commands don't get it.

### Waiting
- A job has *reached* the end of its last completed or skipped period, or its `from` if that's later. So a later `from` releases those that wait. Their periods needn't match.
- Waiting isn't a failure, and `run` says nothing of it.
- A run is *partial* if the jobs in its `after` cut it short, and not if the clock does. It starts only when the caller can start no other kind. Partial runs take turns among themselves, and after each the caller looks for other work again. So while a backlog or a failing job uses up every offer, a job that could only run in part doesn't run at all.
- A job that's held or failing still releases the periods that it has already reached.
- `run --only` takes in the jobs that are waited for through others. It overrides no rule. Another job's damaged progress isn't its failure, but a mistake in any job's `after` stops it.

### Skipping
- The period needn't have failed, and the job may be waiting. A `run_once` job loses just one period too. The job's log stays.
- `skip` looks at the jobs file and its own arguments, then the clock, then the job, and the first that stops it decides the exit code. If the clock needs attention, it says so as `run` does. If anything else stops it, such as a damaged record of the time, it says "not skipped" and why, and exits with 1.
- `skip` doesn't wait for a job that another caller holds, or stop its command.
- A period that's already skipped isn't owed, so skipping it again exits with 1. Nothing that's saved tells it from a completed one.
- A skip is never taken back, since it may already have released another job. If the disk shows it but can't be synced, `skip` tries once more before it says "not skipped for certain".

### The report
- OWED counts periods, and NEEDS adds up the time limits of the runs that would clear them, in whole seconds. While the clock is behind, both go by the counted time.
- A job is `waiting for` others only if it can't run even its oldest period, and isn't running or held.
- A period's start or end is always printed as in `CHORE_START`, with any fraction of a second.

### The disk
- No command starts unless its start can be saved, so a full state disk stops even the jobs that would free it. Nor does it start, and its job fails, if the progress of a job that it waits for can't be synced to the disk.
- A log is cut even if it has filled the disk, but never below 1,048,576 bytes. `run` mentions a log that can't be cut, but that doesn't change its exit code.
- A job whose progress is damaged doesn't run until the file is mended or removed. An edit that leaves it valid is believed. A damaged record of the time stops every job until the next confirmation, and a number for its time is damage too.

### Schedules
- Progress goes by a job's name, so a renamed job starts again at `from`. After a change of `from` or `period`, one short period may join the old schedule to the new.
- Periods have a fixed length, so a day is always 24 hours, and there are no calendar months.
- A time outside the years 0 to 9999 is written with a sign and six digits for its year. A period that would end after about the year 20,000 is shown as due then.
