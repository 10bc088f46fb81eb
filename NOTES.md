# Notes

## Rules that must always hold
1. The zones that are open together never draw more than the flow budget. A valve counts as open
   until it has confirmed closing.
2. A zone is owed exactly the volume that its meter hasn't recorded, however much time has passed,
   and whether or not the worker was restarted. That's counted from when it last started over.
3. Freed flow goes to the waiting zone with the highest crop priority. Waiting earns nothing.
4. A zone under a leak alarm is told to close, and isn't opened until the alarm clears.
5. Shutting down tells every open valve to close, and opens none. It only reports success if they
   have all confirmed.
6. A silent valve is asked again, and the zones that fit beside it still get their water.
7. Once a gateway that sends `polled` has answered a connection's first polls, an order to close
   waits behind one poll at most.
8. No zone is kept watering, or opened, under an alarm that has been silent for the alarm timeout.
9. A worker that refuses to start opens no valve, and leaves progress.json as it was.
10. Outside a window, no valve is told to open, and every one that may be open is told to close.
11. Under one `round`, no zone starts over twice for a date, whatever restarts or clock changes come.
12. In a window, no zone is told to open before its start time.
13. Every leak that an alarm in the farm file reports is logged, if the log is being read.
14. Exit code 0 from a watering run means that its progress was saved.
15. A worker that has lost its state folder opens no more valves.

## Other rules
The times are the defaults, and are kept to within a second.
- A killed worker's valves are the gateway's job until the worker is back.
- Every run starts by closing every valve, and counts each as open until it confirms. A lost
  connection, or one that's silent for 10 s, is replaced, and the zones that were watering are closed
  and go back in line.
- The next poll comes at least 0.1 s after the last answer's `polled`, so that the orders which that
  answer calls for can go first. A `polled` that comes while no poll is waiting counts for nothing.
- A command is repeated after 10 s of silence. After three tries to open, the valve is closed. A
  command to close is repeated until it's confirmed, or for 30 s in a shutdown.
- After three tries to close, a valve is stuck. Zones that can't fit beside the stuck valves leave the
  line until those confirm. The tries add up across connections, but only count if they time out
  while there is one, and each new connection gives a stuck valve one more. So if no connection lasts
  10 s, no valve is ever stuck.
- A zone rests, out of the line, if its valve doesn't confirm opening, or closes by itself, or its
  meter stands still for 2 minutes or goes down while it's watering. The rest is 1 minute, and doubles
  with each fault in a row, up to 64 times that. A restart forgets the rest.
- A row of faults ends when the meter moves while the valve is open, or once the zone has had its
  volume. That doesn't cut short a rest that's under way. Starting over while short doesn't end a row.
- The three tries to open and the 2 minutes add up across interruptions, such as a leak, a lost
  connection, a window's end or a clock that's set back, until the meter moves or the worker restarts.
  Starting over doesn't clear them. A try that's cut short counts, and one that's confirmed in time
  clears the tries. The 2 minutes run from that until the order to close.
- A zone only opens once its meter has reported since it closed, and each of its alarms has said
  `clear` on this connection. It keeps its place for 10 s while they do, and then leaves the line
  until they have. A zone under a leak or a silent alarm is out of the line too, with no rest.
- An alarm is silent 60 s after its last report arrived, or after the run began if it has sent none.
  One that last said `leak` on this connection remains a leak. A new connection gives each alarm 10 s
  to report before it counts as silent, or the alarm timeout if that's shorter.
- A valve that says it's open when it should be closed is closed. If it puts the farm over the budget,
  so is every other zone, and they resume by priority.
- A zone gets a little more than its volume: what flows until the next poll and the valve's closing.
  Water that its meter records while the valve is closed counts as delivered.
- A meter's total that's lower than an earlier one doesn't change what's owed. The zone is closed at
  once, and is on hold, out of the line, until the meter is back up to its highest total or the zone
  starts over. After you replace a meter, stop the worker, delete the zone's `meter` from
  progress.json, and set its volume to what's left.
- The meter is the only judge of what's owed, so water that it misses is delivered again. A jump's
  warning gives the zone's highest total as where it jumped from, even if its last report was lower.
- Progress is saved before each opening, every 30 s and at the end. If a save fails or takes 10 s, the
  worker shuts down. An alarm or a signal that arrives during a save is acted on after it, and
  before the opening that the save was for. So a leak may wait for up to the valve timeout, and so
  may the closing for an alarm that falls silent, or a window that ends, during the save.
- After each save, progress.json holds what the worker knows, or else the save has failed. So a file
  that's deleted or edited during a run is put back. One that says the same, however it's laid out,
  isn't written again, unless an earlier save has failed.
- The state folder is checked at each save, before it writes and again at its end. One that's been
  moved counts as removed, even if what moved was a folder above it, or the working folder. If it's
  back in its place by the next save, the worker carries on.
- A progress.json that's a link is written by its path. So in that case alone, a folder that's
  replaced in the middle of a save can get that one write.
- Editing a zone's volume within a round keeps what it has had.
- The worker refuses to start, and sends nothing, if the arguments or the farm file are wrong, a
  zone's flow is over the budget, or another worker has the state folder.
- Nothing is taken from a damaged progress.json, so a zone that has also left the farm file isn't
  closed. A removed zone whose saved name isn't a valid one can't be closed, and MAY STILL BE OPEN.
- A progress.json that's a link to a missing file in the state folder counts as not being there.
- A signal doesn't cut short the closing that comes before a refusal. Since that saves nothing, the
  next run refuses again, until the farm file or progress.json is mended.
- Zones and alarms that aren't in the farm file are ignored, and their flow isn't counted.
- Log lines are dropped while 100,000 are waiting to be read, and so are those that are still waiting
  2 s after the run has ended.
- A leak that's reported during a save is logged after it, even after the last. A worker that closes
  the valves before it refuses to start logs the leaks that it hears meanwhile, and nothing else.
- A window is logged as begun whenever the worker finds itself in it, as after a restart, and as ended
  whenever the clock leaves it, even backward. If the clock goes straight from one window into another,
  the zones are closed and go back in line.
- A window that summer time skips altogether has 0 minutes. It's still logged, and its zones start over.
- A zone that missed one of its days starts over as soon as the worker runs, even outside a window.
  Its shortfall goes by the last reading that was saved, so it leaves out water that flowed after a kill.
- With `hours`, progress is also saved as soon as a zone starts over, and at its meter's next report.
  In a shutdown, those wait for the last save. A shortfall is logged once its starting over has been
  saved. One of 0 L isn't logged.
- Editing `hours` or `days`, or removing them for a while, keeps the saved dates. A day that's added
  counts as missed if its latest window began after the zone's saved date.
- A start time that summer time skips comes when the clocks change, and one that's repeated comes the
  first time. The end of summer time isn't a clock that's set back, so it holds no zone again.
- Before its start time, a zone with another reason to be closed, such as a leak, is logged with that.
- A `start` that's `null` is the same as none.
- A day that's listed twice counts once.
- `--calendar` ignores `--gateway` and `--state`. A date is bad if its week's windows pass the year 9999.
