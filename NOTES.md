# Notes

## Open questions
- **Who closes the valves if the worker is killed, or the line is cut?** It can't. It closes them as
  soon as it's back, and the gateway should close them itself when the polls stop.
- **Should a more urgent crop take flow from a zone that's already watering?** SPEC.md only speaks
  of flow that frees up, so it doesn't.
- **What if a meter is wrong?** SPEC.md makes it the only judge of what's owed, so water that it
  misses is delivered again, and a reading that's far too high finishes the zone.

## Rules that must always hold
1. The zones that are open together never draw more than the flow budget. A valve counts as open
   until it has confirmed closing.
2. A zone is owed exactly the volume that its meter hasn't recorded, however much time has passed,
   and whether or not the worker was restarted.
3. Freed flow goes to the waiting zone with the highest crop priority. Waiting earns nothing.
4. A zone under a leak alarm is told to close, and isn't opened until the alarm clears.
5. Shutting down tells every open valve to close, and opens none. It only reports success if they
   have all confirmed.
6. A silent valve is asked again, and never holds up more than its own flow.
