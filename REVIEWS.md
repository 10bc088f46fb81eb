# Reviews

## 2027-01-07, at 4aa161c
I found two small bugs. Neither breaks the budget, loses progress or leaves a valve open.

### Bugs
1. **A good run exits with 101 if its terminal has stalled.**
   - Input: a budget of 60000, and 100 zones of 5 L at flow 600. Standard output is a terminal that
     nobody reads, as when an SSH session hangs. I used Python's `pty.openpty()`.
   - Right answer: exit code 0. README.md gives that if every valve confirmed closing, and NOTES.md
     says that unread log lines are dropped. The same run exits with 0 into a pipe that nobody reads.
   - What it did: it watered and closed every zone, printed `The program couldn't write its standard
     output.`, and exited with 101, which is also a panic's code. A one-zone farm did the same on
     SIGTERM, once its log had filled the terminal. A run with an unconfirmed valve still exits with 1.
2. **A rest keeps doubling across finished waterings, if one meter report finishes the zone.**
   - Input: a farm with `hours`, and one daily zone of 100 L at flow 120, whose meter counts in steps
     of 100 L. Each night its valve closes by itself once. After the rest it opens, the meter steps
     up 50 s later, and the zone is done. This ran the real main on the simulated clock.
   - Right answer: a rest of 1 minute each night. NOTES.md doubles it for "each fault in a row", and
     a whole watering came between these. With a meter that counts in steps of 50 L, it is 1 minute.
   - What it did: it rested for 1, 2, 4, 8 and 16 minutes on five nights. A zone with a late `start`
     may not have that long.

### For the owner to decide
README.md or NOTES.md names each of these gaps. I tried them, and each could hurt.
- **A zone can miss its whole night behind a less urgent one.** The hay (priority 1) opened while the
  lettuce (5) was held, and ran to the window's end. The lettuce got 0 L. This is the open question
  in NOTES.md, and the ticket says that a zone opens at its start time.
- **A valve can stay open after an exit that looks safe.** I killed the worker, removed the open zone
  from the farm file and damaged progress.json. It exited with 2 and didn't name the zone. With the
  file deleted, the next run drew 240 on a budget of 180, and ended with `every valve is closed`.
- **A typo in the farm file leaves a killed run's valves open.** It exits with 2, and says only that
  the JSON is wrong.
- **Ctrl-Z suspends the worker with its valves open.** A leak went unheard until it was resumed. As
  after a kill, only the gateway can close them.
- **A bad meter floods a zone.** With a stuck meter, a 40 L zone got 480 L in 5 minutes, and nothing
  limits the total. With one that counts a tenth, it got 400 L, with no warning.
- **A meter that jumps while the worker is down leaves its zone dry.** A 600 L zone was `done` with
  under 1 L, no warning and exit code 0.
- **A clock that's a year ahead for 3 s stops the nightly watering.** The zone had one more night, and
  the next ended with `zones still owed water: 0`. Keeping the date is settled, but should the log
  say that a saved date is in the future?
- **A progress.json that's a link to a missing file waters a finished round again,** with no warning.

Also, NOTES.md says to set a zone's volume to what's left after replacing its meter. With `hours`,
that's then its volume on every later night too, until the grower puts it back.

### What else I tried
- The calendar against a separate model, on 3,000 random farms around clock changes in 13 time
  zones, up to the year 9000. They differed only for Havana in March 2027, where the model's older
  time zone data has a change that the program's doesn't.
- 30 runs of the built program, half with start times, over a gateway that lost, delayed and repeated
  messages, with leaks, dead alarms, dropped connections, kills and signals. None passed the budget
  or opened early, and every zone got its volume.
- Odd times, dates, time zones, names and JSON, the largest numbers, and the longest timeouts.
- A start time in the repeated hour, on the simulated clock.
- Progress that's cut short or linked outside its folder, and a state folder removed during a run.
- A log that's closed, full, paused or unread, nohup, and a terminal that hangs up.
- Gateways that take 8 s a poll, or 0.5 s a command with 30 zones. Both get water, but late.
- Many zones that all fit the budget at once. The first order to open took 0.4 s for 5,000 zones, 7 s
  for 20,000, 48 s for 50,000 and over 150 s for 100,000. I don't count that, as no farm is so large.

## 2027-01-07, at 82e6659
This review looked where the one above didn't. I found three bugs. The first needs no fault at all,
and the others need someone to change the state folder during a run. The code hasn't changed since
the review above, so its two bugs are still open.

### Bugs
1. **The calendar says that every zone fits, but a zone with a start time comes up short.**
   - Input: hours of 22:00 to 06:00 in Madrid, a budget of 180, devices that never fail, and these
     daily zones. The night of 2027-03-29 ran in the real main, on the simulated clock.

     | Zone | Volume | Flow | Priority | Start |
     |-|-|-|-|-|
     | lettuce | 4800 | 60 | 5 | 04:30 |
     | vines | 70100 | 180 | 3 | |
     | beans | 4800 | 120 | 2 | |
     | hay | 2400 | 60 | 1 | |

   - Right answer: the lettuce gets its water, or the calendar lists it as short. NOTES.md says that
     a zone "can start late, or miss the window, which `--calendar` shows as short".
   - What it did: the calendar printed `has 480 min, needs 470`, with none short. The beans and hay
     opened at 04:29:27, the lettuce opened at 05:09:27, and it got 3033 L of its 4800.
   - It can also name the wrong zone. I ran the built program in a window of 5 minutes, with the same
     budget and priorities, and every flow 120. The vines wanted 60 L, the hay 1200 L, and the lettuce
     120 L from 1 minute in. The calendar said `short: hay` alone, and the lettuce got 0 L.
   - The calendar's figures do follow the ticket's rule of whole minutes. So this needs the owner,
     whose open question in NOTES.md relies on the calendar's warning.
2. **A second worker starts if the state folder has been removed or replaced, and the two pass the
   budget.**
   - Input: a budget of 180, and two zones of 600 L at flow 120. While one is watering, remove the
     state folder, as a grower might to start afresh, and run the same command again.
   - Right answer: one worker at most, and never more than 180 open (rule 1). Before the folder was
     removed, the same command exited with 2, as `another worker is using the state folder`.
   - What it did: both ran, and opened both zones together for a second, which is 240. They then kept
     closing each other's valves until the zones were resting. Neither mentioned the other, and both
     exited with 0. Swapping the folder for a copy let a second worker in too, though that run stayed
     within the budget.
3. **A run exits with 0 without its progress saved, if progress.json is lost while nothing changes.**
   - Input: a farm with `hours`, and one zone of 40 L at flow 120. Delete progress.json 43 s into the
     run, when the zone is done. Send SIGTERM 65 s later, and start again in the same window.
   - Right answer: the file is back, or the exit code is 1. NOTES.md says that progress is saved
     "every 30 s and at the end", and the worker still knew all of it.
   - What it did: it exited with 0, and left no file. The next run watered the zone again, to 80 L in
     all. When I overwrote the file with `{` instead, it stayed so, and the next run refused to start.

### For the owner to decide
I tried each of these, and the review above lists none of them. README.md or NOTES.md names the first
five.
- **A meter that reads 1 L less keeps its zone dry.** It slipped back while the valve was closed, and
  the zone stayed on hold, with 0 L of 600. A closed zone's meter won't climb back by itself, so that
  lasts until the zone starts over, or without `hours` until someone steps in.
- **One dead device stops the farm, if no connection lasts 10 s.** With a drop every 9 s, a dead
  valve left two good zones with 0 L after 144 s. The most urgent zone's dead meter did the same to
  a zone that fitted beside it, for the 117 s that I ran it.
- **A slow gateway that doesn't send `polled` still delays leaks.** With polls of 1.5 s, a leak 100 s
  into the run took 52 s to shut its valve. Nothing in the log says that the gateway is behind.
- **An open valve that isn't in the farm file is never mentioned,** though the gateway reports it at
  each poll. The farm drew 240 on a budget of 180, and the run ended with `every valve is closed`.
- **Moving the hours later in the day can skip a watering.** A zone that had been watered earlier on
  that date got nothing in the new window, which ended with `zones still owed water: 0`. So a change
  from 04:00 to 22:00 leaves 42 hours between waterings.
- **A leak isn't logged if all of its zones are done.** That's most of the day on a farm with `hours`.
  A leak on the main for 70 s left no line, though a silent alarm gets one.
- **A late order can open a valve after a refusal has closed it.** I killed the worker with `open a 1`
  still on its way, and damaged progress.json. The next run had `close a 0` confirmed, and exited
  with 2. The late order then opened the valve. With the file intact, it didn't.

### What else I tried
- About 30 ways to give the farm file, the state folder and the gateway, including links, `..`, odd
  characters and a pipe. A progress.json that's a named pipe hangs the start, which I don't count.
- Progress with `zones` null or missing, a zone listed twice, or a `meter` deleted as NOTES.md advises.
- Meter totals near 2^53 and 2^63, and a `round` with control characters, across a restart.
- Zones and alarms named `poll`, `polled`, `-` and `..`, over a gateway whose lines end in CRLF.
- Floods of about 8 MB a second, of reports, junk or `polled`. A leak still shut its valve in about 1 s.
- 100 reconnections, with no growth in open files and little in memory, and a half-closed connection.
- A log on an unread socket, as under a service manager, and one that reaches a limit on file size.
- 180 shutdowns at different moments. Each log had its last lines.
- SIGUSR1, SIGALRM and SIGPWR, which end the worker as a kill does, with its valves open.
