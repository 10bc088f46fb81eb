# Reviews

## 2027-01-07, at 4aa161c
I found two small bugs. Neither breaks the budget, loses progress or leaves a valve open.

### Bugs
1. **A good run exits with 101 if its terminal has stalled.**
   - Input: a budget of 60000, and 100 zones of 5 L at flow 600. Standard output is a terminal that
     nobody reads, as when an SSH session hangs. I used Python's `pty.openpty()`.
   - Right answer: exit code 0. README.md gives that if every valve confirmed closing, and NOTES.md
     says that unread log lines are dropped. The same run exits with 0 into a pipe that nobody reads.
   - What it did: it watered and closed every zone, printed `The program couldn't write its standard
     output.`, and exited with 101, which is also a panic's code. A one-zone farm did the same on
     SIGTERM, once its log had filled the terminal. A run with an unconfirmed valve still exits with 1.
2. **A rest keeps doubling across finished waterings, if one meter report finishes the zone.**
   - Input: a farm with `hours`, and one daily zone of 100 L at flow 120, whose meter counts in steps
     of 100 L. Each night its valve closes by itself once. After the rest it opens, the meter steps
     up 50 s later, and the zone is done. This ran the real main on the simulated clock.
   - Right answer: a rest of 1 minute each night. NOTES.md doubles it for "each fault in a row", and
     a whole watering came between these. With a meter that counts in steps of 50 L, it is 1 minute.
   - What it did: it rested for 1, 2, 4, 8 and 16 minutes on five nights. A zone with a late `start`
     may not have that long.

### For the owner to decide
README.md or NOTES.md names each of these gaps. I tried them, and each could hurt.
- **A zone can miss its whole night behind a less urgent one.** The hay (priority 1) opened while the
  lettuce (5) was held, and ran to the window's end. The lettuce got 0 L. This is the open question
  in NOTES.md, and the ticket says that a zone opens at its start time.
- **A valve can stay open after an exit that looks safe.** I killed the worker, removed the open zone
  from the farm file and damaged progress.json. It exited with 2 and didn't name the zone. With the
  file deleted, the next run drew 240 on a budget of 180, and ended with `every valve is closed`.
- **A typo in the farm file leaves a killed run's valves open.** It exits with 2, and says only that
  the JSON is wrong.
- **Ctrl-Z suspends the worker with its valves open.** A leak went unheard until it was resumed. As
  after a kill, only the gateway can close them.
- **A bad meter floods a zone.** With a stuck meter, a 40 L zone got 480 L in 5 minutes, and nothing
  limits the total. With one that counts a tenth, it got 400 L, with no warning.
- **A meter that jumps while the worker is down leaves its zone dry.** A 600 L zone was `done` with
  under 1 L, no warning and exit code 0.
- **A clock that's a year ahead for 3 s stops the nightly watering.** The zone had one more night, and
  the next ended with `zones still owed water: 0`. Keeping the date is settled, but should the log
  say that a saved date is in the future?
- **A progress.json that's a link to a missing file waters a finished round again,** with no warning.

Also, NOTES.md says to set a zone's volume to what's left after replacing its meter. With `hours`,
that's then its volume on every later night too, until the grower puts it back.

### What else I tried
- The calendar against a separate model, on 3,000 random farms around clock changes in 13 time
  zones, up to the year 9000. They differed only for Havana in March 2027, where the model's older
  time zone data has a change that the program's doesn't.
- 30 runs of the built program, half with start times, over a gateway that lost, delayed and repeated
  messages, with leaks, dead alarms, dropped connections, kills and signals. None passed the budget
  or opened early, and every zone got its volume.
- Odd times, dates, time zones, names and JSON, the largest numbers, and the longest timeouts.
- A start time in the repeated hour, on the simulated clock.
- Progress that's cut short or linked outside its folder, and a state folder removed during a run.
- A log that's closed, full, paused or unread, nohup, and a terminal that hangs up.
- Gateways that take 8 s a poll, or 0.5 s a command with 30 zones. Both get water, but late.
- Many zones that all fit the budget at once. The first order to open took 0.4 s for 5,000 zones, 7 s
  for 20,000, 48 s for 50,000 and over 150 s for 100,000. I don't count that, as no farm is so large.
