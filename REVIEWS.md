# Reviews

## 2027-01-06, at b8d5e48

I ran the built program against real HTTP servers on loopback. These went as documented: odd names and JSON, wrong replies, shares, two runs at once, an emergency among 1,000 stalled requests, a kill in the middle of a copy, and an emergency, a stop or a kill while `--prune` saves a map as chunks. I also tried links, pipes and folders in a map's place, a file cut short while in use, tablets that come and go, and large racks. The full disk and the hung mount were simulated. Times are from single runs.

### Bugs, worst first

1. **A tablet that leaves during its download is reported as ready.**
   - Input: `rack/t1` exists, and the only job is a 40-chunk `oak.pdf` for t1. After 20 requests, move the folder `t1` out of the rack. `--prune` makes no difference.
   - Right: `not ready`, and exit 1. NOTES.md says so of a map whose tablet has left the rack, and rule 6 is that the dispatcher is never told that a map is ready when it isn't.
   - Seen: `ready      t1/oak.pdf (revision r1)`, exit 0 and no warning. The map is in a new folder `rack/t1`, and the tablet that left doesn't have it.

2. **A new revision destroys the only copy of a map that another tablet is waiting for.**
   - Input: t1 has a right r1 of `oak.pdf`, of 300 chunks. The list has a 3-chunk r2 for t1 as an emergency, and r1 for t2. It also happens with no emergency, if t3 has r2.
   - Right: t2 gets r1 with no request for it. The rack had it when the list was read, so README.md promises a copy, and rule 10 forbids fetching it again.
   - Seen: all 300 chunks of r1 are downloaded, with or without `--prune`. If the server no longer has r1, the map is lost: `not ready  t2/oak.pdf (revision r1): answered 404`, and exit 1.

3. **`--prune` keeps a map from a tablet that would get it without `--prune`.**
   - Input: the rack's own folder is read-only, as when it's only a place to mount tablets. t1 has a right `oak.pdf` and `elm.pdf`, of 3 chunks each. t2 is empty, with room for 5 chunks. The list has `oak.pdf` for t1 and `elm.pdf` for t2. Run with `--prune --attempts 3`.
   - Right: both are ready, with exit 0, as they are without the option. Pruning is there to make maps fit.
   - Seen: `t1/elm.pdf: removed`, then `not ready  t2/elm.pdf (revision r1): …/draft: the disk is full`, and exit 1. Neither tablet has the map, three chunks are left on t2, and the next run fails in the same way.
   - This was on the simulated disk, which has one count of free space. A hard link to t1's `elm.pdf` from outside the rack stood in for separate disks, so that removing it gave t2 no room.

4. **A long list takes minutes of processor time.**
   - Input: 100 tablets each list the same 300 maps of 1,000 bytes. That's 30,000 jobs, in about a third of the 16 MiB that a list may have.
   - Right: time in step with the number of jobs. 1,000 such jobs take 1.8 s, and 0.2 s if all are there already.
   - Seen: 298 s, of which 265 s is the program's own processor time, for 300 requests. A second run, with nothing to fetch or write, takes 61 s. 10,000 jobs take 32 s and 7 s.

5. **`--prune` leaves the connection idle for a minute if an old revision has the new one's size.**
   - Input: 40 tablets have r1 of a 64 MiB `county`. The list has r2, of the same size, for 20 of them, and only a small `fir` for the other 20. An uncompressed raster keeps its size like this.
   - Right: the first request within seconds. Without `--prune`, the first for `county` comes after 4 s.
   - Seen: no chunk request for 63 s, in which the program reads 58 GB from a rack that holds 2.7 GB.

6. **`--prune` removes the file behind a listed map's link, if it's on another tablet.**
   - Input: `t1/oak.pdf` is a link to `../t2/oak-r1.pdf`, which is the right map. The list has `oak.pdf` for t1 and `fir.pdf` for t2. Run with `--prune --attempts 1`.
   - Right: the file stays. NOTES.md says that clearing spares a file that a listed map's name leads to through a link.
   - Seen: `t2/oak-r1.pdf: removed`, which leaves `t1/oak.pdf` leading nowhere. With or without `--prune`, t1's job ends with `access is denied`, and the map is never requested.

A smaller slip: if a file is cut short while it's being saved as chunks, its line names the wrong place, as in `t2/big: not removed: another tablet needs it, and it can't be saved in rack/t2/big: it has changed since it was read`.

### For the owner to decide

These look deliberate. I tried each, and each could hurt a user.

- **A tablet that was never in the rack is reported as ready.** The run makes a folder for it and exits with 0, so nobody hears of a mistyped name, or a tablet that's still in a van. Bug 1 is the case where the run has seen the tablet.
- **An emergency can wait for an ordinary job's map.** With `--prune`, a 250 MiB file on the emergency's tablet, which an ordinary job needed, put off the emergency's first request by 8 s on a fast disk.
- **Some tablets aren't cleared, and so can fill up.** One that's mounted on an empty folder after the run begins keeps its old files, with no message. One whose folder is a link is never cleared, and standard error says so.
- **A hung mount stops everything without a word,** even if its tablet has no job. After a simulated hour there was no chunk request and no output. You've accepted this limit.
- **An emergency that only gets 404s pauses all other work.** That took 15 s with `--attempts 5`, and works out at 14 minutes by default. You've accepted this too.

### What's called proved

In a scratch copy I made these six slips together, and all 169 claims were still proved:

- A saved chunk resets the count of tries at the checksum, so a wrong map is downloaded forever.
- `main` returns 0 in place of the exit code that was worked out.
- Giving up on the job list is passed on as a good ending.
- `--parallel` and `--attempts` are swapped on their way to the schedule.
- Every job's map is written to and checked on one fixed tablet.
- Pruning takes the finished emergencies' tablets for the urgent ones.

README.md already called the last one only tested, and now says so of the rest.

## 2027-01-06, at 6677abb

A second review, of what the first didn't try. The code is the same, so the bugs above are still open, and the numbers go on from theirs.

I ran the released program against real HTTP servers on loopback. These went as documented: a map of over 4 GiB with a stop and restart, `nohup`, a suspended run, a full standard error, huge option values, addresses with a path or a query, chunked and HTTP/1.0 job lists, odd ETags, and a rack reached through a link or inside another. So did 150 generated evenings, each with about 40 changes to the list, stops or kills, and half of them with `--prune`. Figures are from single runs.

### Bugs, worst first

7. **A map server that limits requests at once starves a crew, and then both maps are given up on.**
   - Input: two crews of weight 1 each need a 2,000-chunk map, with the default options. The link carries two chunks a second, with 50 ms of delay. The server takes three requests at once, and answers any more with 503.
   - Right: about equal shares, and both maps ready. The server has every chunk and is never down, and SPEC.md gives waiting crews bytes by weight.
   - Seen: one crew got 1,748 chunks. The other got 115, and none in the last ten minutes. After 935 s and 15,473 requests, both were `not ready … answered 503`, with exit 1. Limits of one and two starved a crew too. With a limit of four, the shares were 960 and 958, from 1,923 requests.
   - Each retry follows the documented rules, so mending this may change one. Setting `--parallel` to the server's limit avoids it.

8. **A late tablet's own copy of its map is ignored.**
   - Input: one crew has a 60-chunk `elm` for t1, and then a 40-chunk `oak` for t2, which isn't in the rack. After 10 requests for `elm`, put t2 in the rack, with the right `oak` on it.
   - Right: `oak` is ready with no request. NOTES.md says that a map that's already on the tablet isn't downloaded, and that the rack is searched again before the first request. That works if the late copy is on an unlisted t3.
   - Seen: all 40 chunks are downloaded, with or without a twin for t4. If the server no longer has `oak`, both twins end as `not ready … answered 404`, with exit 1, while t2 holds the right map.

9. **One broken tablet keeps a different map from a healthy one.**
   - Input: the rack's own folder is read-only, and so is t2. t1 is empty, with room for 140 chunks. One crew has `oak` for t1 and t2, and then `elm` for t1, of 40 chunks each.
   - Right: only t2's job fails, by rule 11. Without that job, t1 gets both maps.
   - Seen: `not ready  t1/elm (revision r1): …/draft: the disk is full`. t1 is left with 80 chunks beside its whole `oak`. The next run fails in the same way, even with `--prune`.
   - This was on the simulated disk. Only t1 could be written to, so the one count of free space was t1's.

10. **A copy is missed if it replaces an old revision of the same size.**
    - Input: one crew has a 60-chunk `elm` for t1, and then r2 of a 40-chunk `oak` for t2. An unlisted t3 has r1 of `oak`, of the same size. After 10 requests for `elm`, replace t3's file with r2.
    - Right: t2 gets a copy, since the rack has r2 before the download's first request.
    - Seen: all 40 chunks are downloaded.

11. **Chunks that `--prune` has just saved are downloaded anyway.**
    - Input: one crew has a 200-chunk `oak` for t1, and another has a 20-chunk `fir` for t2, which isn't in the rack. Run with `--prune`. After 10 requests, put t2 in the rack, with the right `oak` on it.
    - Right: no more requests for `oak` once its chunks are saved, by rule 2. README.md says that the file is saved "so that it isn't downloaded again".
    - Seen: `t2/oak: removed`, and all 200 chunks are in `rack/.partial` after 35 requests for `oak`. The other 165 are then requested too.

Two smaller slips: `preload rack/.` exits with 2 and calls the path invalid, though `.` and `rack/` work. And bug 6 also happens within one tablet, if the link is written as `../t1/oak-r1`.

### For the owner to decide

I tried each of these. None is clearly against the rules, and each could hurt a user.

- **An emergency that's listed during the last check is missed, with exit 0.** With a 250 MiB map on 40 tablets, the run went on for 11 s after its last reading of the list. Slower disks would make that longer, and nothing tells the dispatcher that the run has stopped listening.
- **Making a job an emergency doesn't bring back a map that was deleted during the run.** Ordinary work goes on, and the job ends as not ready, even if another tablet has a copy.
- **After the job service has been down, an emergency can wait a minute.** One that was listed at the end of a 70 s outage got its first request 58 s later, with the default `--poll` of 5 s.
- **If two crews list the same map for the same tablet, only the first one's weight counts.** With weights of 1 and 9, against a third crew's 1, their map got 56 of the first 110 requests.
- **A half-written map can stay hidden on a tablet.** After a kill during a delivery, and a new revision, the next `--prune` run left 96 MiB of the old one in `t1/.partial`. By NOTES.md it stays until the old chunks expire.
- **If `rack/.partial` is a link out of the rack, as to a larger disk, nothing is downloaded.** The job ends with `access is denied`, and the tablet isn't used for the chunks instead.
- **`--parallel 1000` wastes the connection under a hard limit of 1,024 open files.** Chunks arrive and can't be saved, so a 3,000-chunk map took 4,492 requests. Standard error says why. `--parallel 400` was fine.
