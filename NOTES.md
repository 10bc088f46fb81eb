# Notes

## Rules that must always hold
1. The zones that are open together never draw more than the flow budget. A valve counts as open
   until it has confirmed closing.
2. A zone is owed exactly the volume that its meter hasn't recorded, however much time has passed,
   and whether or not the worker was restarted. That's counted from when it last started over.
3. Freed flow goes to the waiting zone with the highest crop priority. Waiting earns nothing.
4. A zone under a leak alarm is told to close, and isn't opened until the alarm clears.
5. Shutting down tells every open valve to close, and opens none. It only reports success if they
   have all confirmed.
6. A silent valve is asked again, and the zones that fit beside it still get their water.
7. Once a gateway that sends `polled` has answered a connection's first polls, an order to close
   waits behind one poll at most.
8. No zone is kept watering, or opened, under an alarm that has been silent for the alarm timeout.
9. A worker that refuses to start opens no valve, and leaves progress.json as it was.
10. Outside a window, no valve is told to open, and every one that may be open is told to close.
11. Under one `round`, no zone starts over twice for a date, whatever restarts or clock changes come.
12. In a window, no zone is told to open before its start time.
13. Every leak that an alarm in the farm file reports is logged, if the log is being read.
14. Exit code 0 from a watering run means that its progress was saved.
15. A worker that has lost its state folder opens no more valves.

## Other rules
The times are the defaults, and are kept to within a second.

### Valves and the connection
- Every run starts by closing every valve, and counts each as open until it confirms. A lost
  connection, or one that's silent for 10 s, is replaced, and the zones that were watering are closed
  and go back in line.
- The next poll comes at least 0.1 s after the last answer's `polled`, so that the orders which that
  answer calls for can go first. A `polled` that comes while no poll is waiting counts for nothing.
- A command is repeated after 10 s of silence. After three tries to open, the valve is closed. A
  command to close is repeated until it's confirmed, or for 30 s in a shutdown or before a refusal. No
  signal cuts that short.
- After three tries to close, a valve is stuck. Zones that can't fit beside the stuck valves leave the
  line until those confirm. The tries add up across connections, but only count if they time out
  while there is one, and each new connection gives a stuck valve one more.
- A valve that says it's open when it should be closed is closed. If it puts the farm over the budget,
  so is every other zone, and they resume by priority.

### The line
- A zone only opens once its meter has reported since it closed, and each of its alarms has said
  `clear` on this connection. It keeps its place for 10 s while they do, and then leaves the line
  until they have. A zone under a leak or a silent alarm is out of the line too, with no rest.
- An alarm is silent 60 s after its last report arrived, or after the run began if it has sent none.
  One that last said `leak` on this connection remains a leak. A new connection gives each alarm 10 s
  to report before it counts as silent, or the alarm timeout if that's shorter. Alarms that aren't in
  the farm file are ignored.
- A zone rests, out of the line, after a fault: its valve doesn't confirm opening in three tries or
  closes by itself, or its meter stands still for 2 minutes or goes down while it's watering.
  - The rest is 1 minute, and doubles with each fault in a row, up to 64 times that. A row ends when the
    meter moves while the valve is open, or once the zone has had its volume. A rest that's under way
    still runs its course.
  - The tries and the 2 minutes add up across interruptions, such as a leak, a lost connection, a
    window's end or a clock that's set back, until the meter moves. A try that's cut short counts, and
    one that's confirmed in time clears the tries. The 2 minutes run from that until the order to close.
  - A restart forgets all of this, and starting over forgets none of it.

### Meters
- A zone gets a little more than its volume: what flows until the next poll and the valve's closing.
  Water that its meter records while the valve is closed counts as delivered. Editing its volume within
  a round keeps what it has had.
- A total that's lower than an earlier one doesn't change what's owed. The zone is closed at once, and
  is out of the line while it's on hold. A jump's warning counts from the highest total too.

### Saves
- Progress is saved before each opening, every 30 s and at the end. With `hours`, it's also saved as
  soon as a zone starts over and at its meter's next report, or in a shutdown by the last save.
  - A save leaves progress.json holding what the worker knows, so a file that's deleted or edited is
    put back. One that says the same, however it's laid out, isn't written again, unless an earlier
    save has failed.
  - If a save fails or takes 10 s, the worker shuts down, even if nothing is watering.
  - What happens during a save, such as a leak, a signal, an alarm's silence or a window's end, is
    acted on and logged after it, and before the opening that the save was for.
- The state folder is checked at each save, before it writes and again at its end. One that's been
  moved counts as removed, even if what moved was a folder above it, or the working folder. If it's
  back in its place by the next save, the worker carries on. A progress.json that's a link is written
  by its path, so in that case alone, a folder that's replaced during a save can get that one write.
- A worker that refuses its progress takes nothing from a damaged file, and logs only the leaks that it
  hears. A removed zone whose saved name isn't a valid one can't be closed, and MAY STILL BE OPEN. Each
  run refuses again, until the farm file or progress.json is mended.

### Hours
- A window is logged as begun whenever the worker finds itself in it, as after a restart, and as ended
  whenever the clock leaves it, even backward. If the clock goes straight from one window into another,
  the zones are closed and go back in line.
- A window that summer time skips altogether has 0 minutes. It's still logged, and its zones start over.
  A start time that's skipped comes when the clocks change. One that's repeated comes the first time,
  and its zone isn't held again.
- A zone that missed one of its days starts over as soon as the worker runs, even outside a window.
  Its shortfall goes by the last reading that was saved, so it leaves out water that flowed after a kill.
- Editing `hours` or `days`, or removing them for a while, keeps the saved dates. A day that's added
  counts as missed if its latest window began after the zone's saved date.
- A day that's listed twice counts once, and a `start` that's `null` is the same as none.
- `--calendar` ignores `--gateway` and `--state`. A date is bad if its week's windows pass the year 9999.

### The log
- A shortfall is logged once its starting over has been saved. One of 0 L isn't logged.
- Before its start time, a zone with another reason to be closed, such as a leak, is logged with that.
- Log lines are dropped while 100,000 are waiting to be read, and so are those that are still waiting
  2 s after the run has ended.
