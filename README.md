# Crew tablet map preloader

A utility depot has one slow connection, and a rack of tablets that need tomorrow's site maps. Each evening the dispatcher starts this command. It asks a *job service* which map each tablet needs, downloads the maps in small *chunks* from a *map service*, and puts each one in its tablet's folder. The *rack* is the folder that holds those folders, and a *job* is one map for one tablet.

Each crew has a weight, and the crews share the connection in proportion to their weights. An emergency job pauses the other downloads. Finished chunks are kept, so a download carries on where it was after a pause, a failure or a restart. Read the [known limits](#known-limits) before you rely on it.

## Try it

You need Stet and Python 3. Run these two commands in the top folder of a checkout:

    stet build
    python3 example/with_services.py tmp/main tmp/rack

The first builds the program as `tmp/main`. The second runs it on the rack `tmp/rack`, beside stand-ins for the two services, which list three jobs and stop when the program does. It logs its progress, and prints this report:

    ready      north-1/oak-street.pdf (revision r7)
    ready      north-2/oak-street.pdf (revision r7)
    ready      south-1/elm-road.pdf (revision r2)

The maps are now in `tmp/rack/north-1/` and the two folders beside it. If you run the second command again, it finds them there and downloads nothing. To try other jobs, edit the lists at the top of `example/with_services.py`.

## Run it at the depot

Build a release, and give it the addresses of your [two services](#the-two-services) and the rack's folder:

    stet release -o out/preload
    JOBS_URL=https://jobs.example MAPS_URL=https://maps.example out/preload rack

Each map becomes the file `rack/TABLET/MAP`. Progress and failures go to standard error. Once every job is ready or given up on, the program checks the delivered maps again, prints a line for each job and exits. Ctrl-C or SIGTERM stops it cleanly, and the same command resumes the work.

| Option | Default | Meaning |
|-|-|-|
| `--parallel N` | 4 | How many 64 KiB chunks to fetch at once, up to 1,000 |
| `--poll TIME` | 5s | How often to read the job list, which is how an emergency is noticed |
| `--timeout TIME` | 30s | How long a request may be silent. A whole request may take 20 times that |
| `--attempts N` | 20 | Give up on a download once one of its chunks has failed this many times in a row, and likewise on a job's work on the disk, and on the job list. The waits double from 1 s to 1 min |
| `--prune` | off | [Clear old files](#clearing-old-files) off the tablets |

| Exit code | Meaning |
|-|-|
| 0 | Every map on the last list that it read is ready |
| 1 | A job was given up on or refused |
| 2 | It couldn't start: a bad option or address, or a rack that's unusable or in use by another run |
| 3 | The job list couldn't be read, at the start or for the last check at the end |
| 101 | The report couldn't be written, or the program hit a bug |

## What's proved, and what's only tested

Stet's prover has checked these things for every input:

- A map is only put in place if the bytes that were read for it have the listed size and checksum. It's only reported as ready if its file passes that check again at the end.
- The program never chooses to fetch a chunk that it has on record as saved or on its way.
- While two crews keep their weights and both have a chunk to fetch, their requests are in proportion to their weights, to within 76 KB. An emergency's requests aren't counted, and nor are repeats of those that were cut off or kept their turns at a busy server.
- While an emergency is unfinished, the program chooses no other work, and calls for any that's running to be cut off.
- The waits between retries double from a second to a minute.
- `--prune` never picks a file that the first job list names for its tablet, or any file on a tablet that has no job on that list.

So the proofs are mostly about what the program decides. Carrying those decisions out is only tested. That includes reading the job list, HTTP, timeouts, writing and removing files, and coming through a stop or a power cut. [A later section](#the-proofs-and-tests-in-detail) draws the line for each rule.

## The finer rules

These rules give way to the [known limits](#known-limits) that follow them. NOTES.md has the smaller details.

### Chunks

Until a map is whole, its chunks are in `rack/.partial/`. If the rack's own folder can't take them, they go in the `.partial/` of a tablet that's waiting for the map.

In case the job list is wrong, a map's chunks are kept until 7 days after the last of them was saved, even if no job lists the map. They go sooner once the map is ready on every tablet that it's listed for.

### Tablets that need the same map

Jobs are *twins* if their `map`, `revision`, `size` and `sha256` are all the same. If any tablet in the rack, listed or not, has a file with the map's name, size and checksum, they get copies of it. That includes a file that only comes just before the first request. A file that's wrong, unreadable or gone is passed over, and left as it is.

Otherwise the twins share one download, which uses the chunks of that map that it finds in the rack. Each chunk is charged to the crew whose turn fetched it. The download is an emergency while any twin is an unfinished one. It has one count of failures, waits and tries at the checksum. A job whose tablet is full or can't be written to uses up its own attempts, and not the download's.

### New revisions

A tablet keeps its old revision of a map until all of the new one has come. If the old file is the very map that another tablet is waiting for, it's then saved as chunks, with or without `--prune`. If there's nowhere to save them, it's replaced all the same.

### Clearing old files

Maps that are no longer listed are only removed by `--prune`. It clears each tablet that has a job on the run's first list, before that tablet is given any map. If that list has a refused entry, nothing is cleared.

The tablet loses every plain file, directly in its folder, that no job on that list names for it, ignoring ASCII case. Folders, links and names that begin with a dot stay. Standard error gets `TABLET/FILE: removed` or `TABLET/FILE: not removed: REASON` for each file, and neither changes the report or the exit code.

A file that's the very map that another tablet is waiting for is saved as chunks before it goes, for that tablet to use. If there's nowhere to save them, the file stays.

### Getting a cleared file back

A cleared file that was modified in the last 7 days is kept whole in `rack/.partial/cleared/`, once however many tablets had it. If the rack's own folder can't take it, it's treated like an older file. In any run, a job with its name, size and checksum gets it as it would another tablet's copy.

A kept file expires 7 days after that modification. And whenever their disk is too full for a listed map or its chunks, the kept files that no listed job needs are removed, oldest first.

### Stalled maps

A map is *stalled* once one of its requests times out, and none of its chunks has arrived since that request was sent. It stays stalled until a chunk arrives, or it gets a new revision and no twin is left on the old one.

While a healthy map is waiting, stalled maps together are given no more than half of `--parallel`, rounded down but at least one. Otherwise they may use all of it. So if `--parallel` is two or more and the server isn't busy, each stalling map holds up the maps that are already waiting for one timeout at most.

### A busy server

If the map service answers 503 or 429 to a request that overlapped another, the run takes it to be busy. That costs no attempt and isn't logged, and the chunk is asked for again. Those answers only count as failures for a request that was alone.

The run then acts as if `--parallel` were the number of requests still in flight, or one, though work on the disk goes on. From the eighth chunk after that, each one that arrives raises the number by one, as any timeout does, until it's back at `--parallel`.

### Tablets that leave the rack

Once a run has seen or made a tablet's folder, it never makes it again. While the folder is missing, its jobs fail and are retried, like those of a tablet that can't be written to. The run looks at the rack whenever it reads the job list.

### The last lines on standard error

A run that put any map on a tablet ends with its totals, even if it was stopped. They count every chunk that arrived whole, and every file that it put on a tablet:

    preload: downloaded 600000 bytes, delivered 1000000 bytes

A run that ends on a list with no entries writes `preload: the job list is empty`, and exits with 0.

## Known limits

### Tablets

- A folder is taken for a tablet. If the run never saw a listed tablet, because its name is mistyped or it's still in a van, the run makes a folder for it and reports its maps as ready. Likewise, a map that's delivered to a mount point that a tablet has left is written there, and reported as ready.
- A tablet whose mount has hung holds up the whole run without a word, even if it has no job.
- If the rack's own folder can't take chunks, one broken tablet can keep a map from a healthy one. The chunks that the broken tablet is still waiting for stay on its healthy twin, and may leave no room there for another map. The next run fails in the same way.
- After a kill during a delivery, a half-written map can stay hidden in the tablet's `.partial/`. If the map then gets a new revision, the old one stays until its chunks expire, even with `--prune`.
- If a tablet is put in the rack after a map has been searched for, the chunks that it has of that map may be downloaded again.

### Clearing

- If the rack's own folder can't take chunks, `--prune` can keep a map from a tablet that would get it otherwise. It saves another tablet's copy as chunks on the waiting tablet and removes that copy, so the waiting tablet needs room for the map twice. Without that room neither tablet has the map, and the next run fails in the same way.
- `--prune` removes the file behind a listed map's link if the link goes outside the tablet's folder, as `../t2/oak-r1.pdf` does, even if it leads back to the same tablet. With or without `--prune`, that job fails with `access is denied`.
- If `--prune` saves a late tablet's file as chunks after that map's download has begun, the rest of the map is downloaded anyway.
- Some tablets aren't cleared, and so can fill up. One whose folder is a link never is, and standard error says so. One that's mounted on an empty folder after the run has begun keeps its old files, with no message.
- If a file is cut short while it's being saved as chunks, the message names that file as the place where it couldn't be saved.
- A file that was removed just before a power cut may come back.

### Emergencies

- An emergency that keeps failing, even with a 404, pauses all other work until it's given up on. By default that takes about 14 minutes.
- An emergency can wait for an ordinary job's map. With `--prune`, a file on its tablet that another tablet needs is first saved as chunks, and a recent one is first read and kept. A file of 250 MiB took 8 seconds on a fast disk. Its delivery also waits while an old revision is saved for another tablet.
- An emergency that's listed after the run's last reading of the list needs another run, and this one may exit with 0. The last check of the maps comes after that reading, and took 11 seconds for a 250 MiB map on 40 tablets.
- After the job service has been down, an emergency can wait up to a minute to be noticed, whatever `--poll` is.
- Making a job an emergency doesn't bring back a map that was deleted during the run. The job ends as not ready, even if another tablet has a copy.

### Shares, stalls and busy servers

- If two crews list the same map for the same tablet, only the first one's weight counts.
- The first crew to finish searching the rack may get up to `--parallel` chunks ahead of the rest.
- Once a busy server is down to one request, each try of a stalled map holds up the rest for a timeout. The same goes for `--parallel 1`.
- A map that's newly listed, or whose retry has just come due, may have to wait for a stalled request to time out.
- The run can't tell why a server refused it. If other clients fill the server, or requests that the run has hung up on do, lone requests fail and use attempts. And a map that's always refused slows the rest to one request at a time whenever it's tried.

### Size and setup

- A long list takes much processor time, which grows faster than the list does. A list of 10,000 small jobs takes about half a minute, and one of 30,000 about five minutes.
- Nothing but their expiry limits the space that unlisted maps' chunks take.
- `--parallel 1000` wastes the connection if the program may only open 1,024 files, since chunks arrive and can't be saved. Standard error says why. `--parallel 400` worked under that limit.
- If `rack/.partial` is a link out of the rack, such as to a larger disk, nothing is downloaded, and jobs fail with `access is denied`. A tablet's folder may be a mount point, but it can't be a link out of the rack either.
- The rack can't be given as `rack/.`, which is called an invalid path, with exit code 2. Both `.` and `rack/` work.

## The two services

**`GET $JOBS_URL/jobs`** lists the work, in at most 16 MiB. If the reply has an `ETag`, later requests send it as `If-None-Match`, and a 304 means that nothing has changed.

```json
{
  "crews": {"north": 3, "south": 1},
  "jobs": [
    {"crew": "north", "tablet": "north-1", "map": "oak-street.pdf", "revision": "r7", "size": 5,
     "sha256": "2cf24dba5fb0a30e26e83b2ac5b9e29e1b161e5c1fa7425e73043362938b9824", "emergency": false}
  ]
}
```

A weight is a whole number from 1 to 10,000. `tablet`, `map` and `revision` are names of 1 to 255 bytes, with no slash, backslash, ASCII control character or leading dot. A `map` or `revision` can't be fetched if a server could decode it again as a dot segment or a forbidden byte, as it could `%2e`, or any name with `%00`, `%C0` or `%C1` in it. `sha256` is the whole map's checksum, in lower case. `emergency` may be left out.

**`GET $MAPS_URL/maps/MAP/REVISION`**, with `Range: bytes=FIRST-LAST`, serves one chunk. The reply has to be a 206 with exactly those bytes and `Content-Range: bytes FIRST-LAST/SIZE`, as an ordinary static file server's is.

## The proofs and tests in detail

Most of the proofs are about the *schedule*, which keeps a record of progress and chooses each *step*: fetching a chunk, or work on the disk, such as searching the rack or putting a map on a tablet. The rest cover the checksum checks, the choice of files to prune, and the report.

Every rule below also relies on things that are only tested: reading the job list, passing it and the options on, finding a job's file from its tablet's and map's names, HTTP, the rest of the work on the disk, timers, and cutting steps off. What's called tested holds in the cases that the tests try, which leave out most of the [known limits](#known-limits).

**Whole maps**
- Proved: A map is only put in place if the bytes that were just read for it have its size and SHA-256, however large it is. That only starts when no other step is at work on that file or map, and from chunks only when all are on record as saved. A job that's listed again with another name, revision, size or checksum starts afresh.
- Only tested: Those same bytes are what's written, nothing else writes to a map's file, and two maps' chunks never meet on the disk. A power cut leaves the old map or the new one.

**Finished chunks**
- Proved: No chunk is asked for that's on record as saved or on its way, for any twin. The record lasts through failures, emergencies and new lists, until the rack is searched again, chunks turn out to be wrong or gone, or the last twin leaves the list.
- Only tested: The disk keeps the chunks, and a search finds them all. Tidying spares the chunks that a listed twin needs, and an unlisted map's for 7 days.

**Twins**
- Proved: Twins have one download, which a new list leaves as it stands unless it has a new emergency twin. A job's own failure on the disk changes neither the download nor another job, and a failed request uses none of a job's own attempts. Once one twin is ready, the others turn to copying from it, and it only clears away the chunks if they're all ready too. Chunks that fail the checksum are all dropped from the record.
- Only tested: A download gets just two tries at the checksum, and the second reads no old chunk. A search finds a tablet's copy, even one that comes late, and a bad one is passed over and left as it is. An old revision that another tablet needs is saved before it's replaced. Each tablet's file is its own, and its trouble isn't blamed on the download. The totals on standard error are right.

**Pruning**
- Proved: Only tablets with a job on the first list are picked for clearing, and none is if that list has a refused entry or there's no `--prune`. Only files on those tablets are picked, and never one whose name begins with a dot, or that the first list names for that tablet, ignoring ASCII case.
- Only tested: The picked files are what's removed, and every other plain file is picked. Folders and links stay, and so does a file that a listed map's link on the same tablet names directly. A tablet is cleared before it's given a map, and an emergency only waits for the emergencies' tablets. A file that can't be taken off holds up no job, and one that another tablet needs isn't downloaded again, if that download has yet to begin. A recent file is kept once, is found by later jobs, expires on time and makes way for listed maps.

**Shares**
- Proved: As long as two crews keep their weights and both have a chunk to fetch, each one's requests are in proportion to its weight, to within 76 KB. So neither is passed over forever. That counts requests that go on to fail or be refused, but not an emergency's, or the repeat of one that was cut off or kept its turn at a busy server. It holds however few requests are sent at once. A crew's chunk doesn't count as one to fetch while it's held back: by its wait for a retry, by eight failures in a row of its download, by the limit on stalled maps, or because its job is about to look at its tablet.
- Only tested: The bytes arrive, scattered failures and stalls leave a crew with chunks to fetch, and a crew's own jobs go in order.

**Busy servers**
- Proved: No request starts beyond the number that the run allows itself at once, which is never less than one or more than `--parallel`. Each 503 or 429 that's excused lowers that number, unless it's one already.
- Only tested: Those answers are excused just if the request had company, and then cost no attempt. The refused chunks arrive by weight. The number only falls for those answers, and returns to `--parallel`.

**Stalled maps**
- Proved: While a map that's neither stalled nor paused has a step to take, no step starts that would give stalled maps more than half of the workers or of a busy server's number (rounded down, but at least one), or the last of two or more workers. A timeout on record stalls a map just if none of its chunks has been recorded since the request, and recording one ends the stall.
- Only tested: Timeouts and chunks reach that record, and other failures aren't taken for timeouts. A new list ends a stall just if it has a new revision. With two or more workers and a server that isn't busy, each stalling map costs the rest one timeout at most, and a crew doesn't get back the share that it loses.

**Emergencies**
- Proved: A job is an emergency exactly when the latest list says so. While one is unfinished, the schedule starts nothing but an emergency's own steps and fetches of its map, and says to cut off anything else. Being cut off costs a job none of its attempts.
- Only tested: The list is read in time, a step that's cut off isn't taken for a failure, and emergencies go in order.

**Progress**
- Proved: A worker that asks gets a step whenever a job that isn't paused has one to take. Here and for stalled maps, a fetch doesn't count while the run has as many in flight as it allows itself. The schedule only says to cut off a step for an emergency, or because no job needs it any more. Until every job is finished, a step is running, a retry is coming or a step can start.
- Only tested: Idle workers wake up, and the run ends.

**Retries**
- Proved: A failing step's waits double from 1 s to 1 min. It isn't started again until its wait is over, unless its job gets a new map, or there's a new emergency for it. Each chunk has its own count of failures, and its last allowed failure ends the download. Each job has one count for its work on the disk, which likewise ends the job.
- Only tested: Silent and trickling requests time out, and the job list is retried.

**The report**
- Proved: A job is only reported as ready if its file passed the checksum check as the report was made. A file only passes if all of it has the map's size and SHA-256, as long as nothing changes it while it's being read. Only a ready job's line begins with "ready". The run only chooses exit code 0 if every job is ready and none was refused.
- Only tested: The run ends with a fresh list, or else chooses exit code 3. A good map is reported as ready, and a good run chooses 0. A tablet that has left isn't given a new folder or reported as ready. The lines are printed, and the program exits with the chosen code.

The tests run the whole command against fakes of both services, with stalls, outages, wrong replies, revisions, signals, kills, power cuts and a failing disk. One of them generates evenings that mix revisions, emergencies, outages, stops and power cuts. Others generate racks to prune, racks of twins, with copies, old chunks and broken tablets, lists in which twins come and go, busy servers, tablets that leave, late copies, revisions that change tablets, and nights of wrong lists. test/depot.py runs the built program against real HTTP servers on a slow link, and test/example.sh runs the example above.

## Finding your way in the code

Run `stet test --scripts` and `stet prove` to check a change. NOTES.md lists the rules that must always hold. Each file in src/ begins by saying what it's for.

| To see | Start with | And then read |
|-|-|-|
| How a run goes | main.stet | workers, following, actions, last_check |
| Which step comes next | schedule.stet | delivery, download, shares, line, stalls, throttle |
| What's asked of the services | services.stet | jobs |
| What's on the disk | rack.stet | sightings, searches, chunk_files, checking, joining, publishing, expiry |
| How files are cleared, and saved first | pruning.stet | clearing, keeping (as whole copies), handover (as chunks) |
| How the whole command is tested | depot.tests | main.tests, and the other files that import it |
