# Crew tablet map preloader

Downloads tomorrow's site maps into a folder for each tablet, over one slow connection. Each map is downloaded once, however many tablets need it. Crews share the connection by weight, an emergency job pauses the rest, and finished chunks are kept through pauses, failures and restarts.

## Running it

    stet release -o out/preload
    JOBS_URL=http://127.0.0.1:8000 MAPS_URL=http://127.0.0.1:8000 out/preload rack

Each map becomes the file `rack/TABLET/MAP`. Until then its chunks are in `rack/.partial/`, or in a tablet's `.partial/` if the rack's own folder can't take them. Progress and failures go to standard error. Once every job is ready or given up on, it checks the delivered maps again, prints a line for each job and exits:

    ready      north-1/oak-street.pdf (revision r7)

Ctrl-C or SIGTERM stops it cleanly, and the same command resumes. A run that put any map on a tablet ends with this on standard error, even if it was stopped. It counts every chunk that arrived whole, and every file that it put on a tablet:

    preload: downloaded 4194304 bytes, delivered 50331648 bytes

Jobs are *twins* if their `map`, `revision`, `size` and `sha256` are all the same. If any tablet in the rack, listed or not, has a file with the map's name, size and checksum, they get copies of it. That includes one that only comes just before the first request. Otherwise they share one download, which uses any of the map's chunks that are in the rack. Each chunk is charged to the crew whose turn fetched it. The download is an emergency while any twin is an unfinished one, and its failures are counted once. A tablet that can't be written to fails alone.

In case the job list is wrong, a map's chunks are kept until 7 days after the last of them was saved, even with no twin listed. They go sooner once every listed twin is ready. A run that ends on a list with no entries writes `preload: the job list is empty` to standard error, and exits with 0.

With `--prune`, each tablet that has a job on the run's first list is cleared before it's given any map. It loses every plain file, directly in its folder, that no job on that list names for it, ignoring ASCII case. Folders, links and names that begin with a dot stay. Standard error gets `TABLET/FILE: removed` or `TABLET/FILE: not removed: REASON` for each, and neither changes the report or the exit code. If that list has a refused entry, nothing is cleared. Nor is a tablet whose folder is a link. A file that's the very map that another tablet is waiting for is saved as chunks before it goes, so that it isn't downloaded again. If there's nowhere to save them, the file stays.

A cleared file that was modified in the last 7 days is kept in `rack/.partial/cleared/`, once however many tablets had it. Any job with its name, size and checksum gets it with no request, in any run. It expires 7 days after that modification, and is then removed as expired chunks are. If the rack's own folder can't take it, it's treated like an older file. Whenever their disk is too full for a listed map or its chunks, the kept files that no listed job needs go, oldest first.

Before a new revision replaces a file that's the very map that another tablet is waiting for, that file is saved as chunks too, with or without `--prune`. That's done once the new revision has come. If there's nowhere to save them, it's replaced all the same.

A map is *stalled* once one of its requests times out, and none of its chunks has arrived since that request was sent. Twins are one map. It stays stalled until a chunk arrives, or it gets a new revision and no twin is left on the old one. While a healthy map is waiting, stalled maps together are given no more than half of `--parallel`, rounded down but at least one. Otherwise they may use every worker. So with two or more workers, each stalling map holds up the maps that are waiting for one timeout at most. A map that only comes to need a worker later, because it's newly listed or its retry is due, may have to wait for a stalled request to time out.

If the map server answers 503 or 429 to a request that overlapped another, the run takes it to be busy. That costs no attempt and no share: the chunk is asked for again, in its turn. The run then acts as if `--parallel` were the number of requests still in flight, or one, though work on the disk goes on. From the eighth chunk after that, each one that arrives raises the number by one, as any timeout does, until it's back at `--parallel`. Those answers only count as failures for a request that was alone. The limit of this rule is that the run can't tell why it was refused. If other clients fill the server, or requests that the run has hung up on, lone requests fail and use attempts. And a map that's always refused slows the rest to one request at a time whenever it's tried, so that they may wait for a stalled request to time out. Once a busy server is down to one request, each try of a stalled map holds up the rest for a timeout.

Once a run has seen or made a tablet's folder, it never makes it again. While the folder is missing, its jobs fail and are retried, like those of a tablet that can't be written to. The run looks at the rack whenever it reads the job list. This has two limits. A tablet that the run never saw, such as one that left before it began, gets a new folder and is reported as ready. And a mount point that's left empty looks like a tablet with no maps, so a map that's delivered after the tablet has gone is written there, and is reported as ready.

A tablet whose mount has hung isn't handled. A call on it never returns, and holds up the whole run, even if that tablet has no job.

| Option | Default | Meaning |
|-|-|-|
| `--parallel N` | 4 | How many 64 KiB chunks to fetch at once, up to 1,000 |
| `--poll TIME` | 5s | How often to read the job list, and so how soon an emergency is noticed |
| `--timeout TIME` | 30s | How long a request may be silent. A whole request may take 20 times that |
| `--attempts N` | 20 | Give up on a download once one of its chunks has failed this many times in a row, and likewise on a job's work on the disk, and on the job list. The waits double from 1 s to 1 min |
| `--prune` | off | Clear old files off the tablets |

| Exit code | Meaning |
|-|-|
| 0 | Every listed map is ready |
| 1 | A job was given up on or refused |
| 2 | It couldn't start: a bad option or address, or a rack that's unusable or in use by another run |
| 3 | The job list couldn't be read, at the start or for the last check at the end |
| 101 | The report couldn't be written, or the program hit a bug |

## The two services

**`GET $JOBS_URL/jobs`** lists the work, in at most 16 MiB. If the reply has an `ETag`, later requests send it as `If-None-Match`, and a 304 means that nothing has changed.

```json
{
  "crews": {"north": 3, "south": 1},
  "jobs": [
    {"crew": "north", "tablet": "north-1", "map": "oak-street.pdf", "revision": "r7", "size": 5,
     "sha256": "2cf24dba5fb0a30e26e83b2ac5b9e29e1b161e5c1fa7425e73043362938b9824", "emergency": false}
  ]
}
```

A weight is a whole number from 1 to 10,000. `tablet`, `map` and `revision` are names of 1 to 255 bytes, with no slash, backslash, ASCII control character or leading dot. A `map` or `revision` can't be fetched if a server could decode it again as a dot segment or a forbidden byte, as it could `%2e`, or any name with `%00`, `%C0` or `%C1` in it. `sha256` is the whole map's checksum, in lower case. `emergency` may be left out.

**`GET $MAPS_URL/maps/MAP/REVISION`**, with `Range: bytes=FIRST-LAST`, serves one chunk. The reply has to be a 206 with exactly those bytes and `Content-Range: bytes FIRST-LAST/SIZE`, as an ordinary static file server's is.

## What's proved, and what's tested

Most of the proofs are about the *schedule*, which keeps a record of progress and chooses each *step*: fetching a chunk, or work on the disk, such as searching the rack or putting a map on a tablet. The rest cover the checksum checks, the choice of files to prune, and the report.

Every rule below also relies on things that are only tested: reading the job list, passing it and the options on, finding a job's file from its tablet's and map's names, HTTP, the rest of the work on the disk, timers, and cutting steps off.

**Whole maps**
- Proved: A map is only put in place if the bytes that were just read for it have its size and SHA-256, however large it is. That only starts when no other step is at work on that file or map, and from chunks only when all are on record as saved. A job that's listed again with another name, revision, size or checksum starts afresh.
- Only tested: Those same bytes are what's written, nothing else writes to a map's file, and two maps' chunks never meet on the disk. A power cut leaves the old map or the new one.

**Finished chunks**
- Proved: No chunk is asked for that's on record as saved or on its way, for any twin. The record lasts through failures, emergencies and new lists, until the rack is searched again, chunks turn out to be wrong or gone, or the last twin leaves the list.
- Only tested: The disk keeps the chunks, and a search finds them all. Tidying spares the chunks that a listed twin needs, and an unlisted map's for 7 days.

**Twins**
- Proved: Twins have one download, which a new list leaves as it stands unless it has a new emergency twin. A job's own failure on the disk changes neither the download nor another job, and a failed request uses none of a job's own attempts. Once one twin is ready, the others turn to copying from it, and it only clears away the chunks if they're all ready too. Chunks that fail the checksum are all dropped from the record.
- Only tested: A download gets just two tries at the checksum, and the second reads no old chunk. A search finds a tablet's copy, even one that comes late, and a bad one is passed over and left as it is. An old revision that another tablet needs is saved before it's replaced. Each tablet's file is its own, and its trouble isn't blamed on the download. The totals on standard error are right.

**Pruning**
- Proved: Only tablets with a job on the first list are picked for clearing, and none is if that list has a refused entry or there's no `--prune`. Only files on those tablets are picked, and never one whose name begins with a dot, or that the first list names for that tablet, ignoring ASCII case.
- Only tested: The picked files are what's removed, and every other plain file is picked. Folders, links and a listed map under another name on its tablet stay. A tablet is cleared before it's given a map, and an emergency only waits for the emergencies' tablets. A file that can't be taken off holds up no job, and one that another tablet needs isn't downloaded again. A recent file is kept once, is found by later jobs, expires on time and makes way for listed maps.

**Shares**
- Proved: As long as two crews keep their weights and both have a chunk to fetch, each one's requests are in proportion to its weight, to within 76 KB. So neither is passed over forever. That counts requests that go on to fail or be refused, but not an emergency's, or the repeat of one that was cut off or kept its turn at a busy server. It holds however few requests are sent at once. A crew's chunk doesn't count as one to fetch while it's held back: by its wait for a retry, by eight failures in a row of its download, by the limit on stalled maps, or because its job is about to look at its tablet.
- Only tested: The bytes arrive, scattered failures and stalls leave a crew with chunks to fetch, and a crew's own jobs go in order.

**Busy servers**
- Proved: No request starts beyond the number that the run allows itself at once, which is never less than one or more than `--parallel`. Each 503 or 429 that's excused lowers that number, unless it's one already.
- Only tested: Those answers are excused just if the request had company, and then cost no attempt. The refused chunks arrive by weight. The number only falls for those answers, and returns to `--parallel`.

**Stalled maps**
- Proved: While a map that's neither stalled nor paused has a step to take, no step starts that would give stalled maps more than half of the workers or of a busy server's number (rounded down, but at least one), or the last of two or more workers. A timeout on record stalls a map just if none of its chunks has been recorded since the request, and recording one ends the stall.
- Only tested: Timeouts and chunks reach that record, and other failures aren't taken for timeouts. A new list ends a stall just if it has a new revision. Each stalling map costs the rest one timeout at most, and a crew doesn't get back the share that it loses.

**Emergencies**
- Proved: A job is an emergency exactly when the latest list says so. While one is unfinished, the schedule starts nothing but an emergency's own steps and fetches of its map, and says to cut off anything else. Being cut off costs a job none of its attempts.
- Only tested: The list is read in time, a step that's cut off isn't taken for a failure, and emergencies go in order.

**Progress**
- Proved: A worker that asks gets a step whenever a job that isn't paused has one to take. Here and for stalled maps, a fetch doesn't count while the run has as many in flight as it allows itself. The schedule only says to cut off a step for an emergency, or because no job needs it any more. Until every job is finished, a step is running, a retry is coming or a step can start.
- Only tested: Idle workers wake up, and the run ends.

**Retries**
- Proved: A failing step's waits double from 1 s to 1 min. It isn't started again until its wait is over, unless its job gets a new map, or there's a new emergency for it. Each chunk has its own count of failures, and its last allowed failure ends the download. Each job has one count for its work on the disk, which likewise ends the job.
- Only tested: Silent and trickling requests time out, and the job list is retried.

**The report**
- Proved: A job is only reported as ready if its file passed the checksum check as the report was made. A file only passes if all of it has the map's size and SHA-256, as long as nothing changes it while it's being read. Only a ready job's line begins with "ready". The run only chooses exit code 0 if every job is ready and none was refused.
- Only tested: The run ends with a fresh list, or else chooses exit code 3. A good map is reported as ready, and a good run chooses 0. A tablet that has left isn't given a new folder or reported as ready. The lines are printed, and the program exits with the chosen code.
- Not checked at all: That the folder holding a ready map is really a tablet. It may be an empty mount point, or one that the run made for a tablet that it never saw.

The tests run the whole command against fakes of both services, with stalls, outages, wrong replies, revisions, signals, kills, power cuts and a failing disk. One of them generates evenings that mix revisions, emergencies, outages, stops and power cuts. Others generate racks to prune, racks of twins, with copies, old chunks and broken tablets, lists in which twins come and go, busy servers, tablets that leave, late copies, revisions that change tablets, and nights of wrong lists. test/depot.py runs the built program against real HTTP servers on a slow link.
