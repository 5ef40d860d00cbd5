# Notes

## Open questions about the spec
- **What time does an event get while the clock is behind the horizon?** The horizon, unless the sensor's own time is given. The clock's time could make a fresh event expire on arrival. The cost is that, after a clock that was ahead is put right, such an event is kept longer than its retention, by up to the size of the correction.
- **Must a purge erase every expired event?** It's taken to delete whole buckets only. So an expired event's bytes can stay on disk, invisible, until the first purge after its bucket's hour has ended.

## Rules that must always hold
1. A lookup shows me an event only if it expires after the horizon, purged or not.
2. Once a lookup has treated an event as expired, I never see it again, however the clock is set back and whenever the program is killed or the power fails.
3. The horizon never moves back.
4. An event that was acknowledged is in its bay's history until it expires, whatever crashes.
5. A purge never deletes an event that I could still look up.
6. A clock that leaps far ahead doesn't wipe out my events unless I say that it's right.
7. If the files are damaged I'm told so, and never given a wrong history as if it were whole.
