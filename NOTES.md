# Notes

## Open questions about the spec
- **Is every block boundary a "switch"?** Here only a change of policy is one, and so is a trial's
  start. A block that repeats the policy before it is counted from its first second.
- **Where do pickup seconds come from?** The spec names no map service, so they're the straight-line
  distance at a speed that the zone sets.
- **May a driver serve a neighboring zone?** Not here, since one zone's policy would then take
  drivers from another's. A rider near a border may therefore miss a closer driver.
- **Who gets a driver when both policies have riders waiting,** as they do just after a switch? Here
  the earlier arrivals do. Otherwise nearest-driver requests, which don't wait, would always win.
- **How hidden can the policy be?** No reply to a rider or a driver has it. But batching takes time,
  so someone with a stopwatch and an accomplice could guess it.

## Rules that must always hold
1. No driver holds two offers at once, and no request is offered to two drivers at once.
2. A request keeps the policy under which it arrived.
3. Neither riders nor drivers can see a request's policy, the schedule or the results.
4. A batch serves as many riders as possible, with the least total pickup seconds.
5. Each zone gets as many blocks of one policy as of the other, and the same seed always gives the
   same schedule.
6. The results count each request once, in the block where it arrived, unless it arrived in the
   settling minutes after a switch.
7. A ride that has ended stays as it ended, and nothing that was acknowledged is lost in a crash.
