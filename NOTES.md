# Notes

## Open questions
- **What should happen to a period that a power cut interrupts?** Nobody can tell whether its command had finished. It isn't counted as completed, so it's tried again, and commands have to be safe to repeat.
- **Which jumps are suspicious?** The spec gives no numbers. We chose more than 5 minutes within a boot, and more than `longest_shutdown` (3 days unless it's set) on top of that across a shutdown. A wrong date within that allowance looks just like a real shutdown, and is believed.
- **Is the very first date trusted?** No, since there's nothing to compare it with. Nothing runs until it's confirmed.

## Rules that must always hold
1. A completed period is never run again, whatever the clock does.
2. A suspicious forward jump starts no catch-up or deletion job until I confirm it. Waiting or rebooting doesn't confirm it.
3. A job's missed periods run oldest first, and none is left out.
4. Only one caller works on a job at a time, even if a caller is killed.
5. A period counts as completed only if its command succeeded.
6. A caller starts only jobs that fit in what's left of the time it offered.
