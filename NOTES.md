# Notes

## Rules that must always hold
The known limits in README.md are accepted exceptions to these.

1. A map in a tablet's folder is whole and all from one revision. Whatever its size, it's only ready if all of it matches its checksum.
2. A good chunk that's in the rack, or on its way, isn't fetched again: not for another tablet, not after an emergency, a failure or a stop and restart, and not because its job was off the list. The exceptions are a map whose chunks turn out not to match its checksum, chunks that have expired, which takes at least 7 days, and chunks that are gone or are on another tablet that can't be read.
3. Crews with work waiting get bytes in proportion to their weights, and even the lightest gets its turn. That holds through scattered failures, stalls among them, and however few requests the server takes at once. It gives way to the limit on stalled maps.
4. While an emergency job is unfinished, no ordinary transfer runs.
5. A stalled request can't hang the run. It times out, and is retried after growing waits.
6. The dispatcher is never told that a map is ready when it isn't, or when its tablet's folder has left the rack.
7. Stalled maps never take the last of two or more workers from a healthy map that could use it.
8. Trouble with one tablet never keeps a map from another, and a file that can't be taken off keeps no map from any tablet.
9. Clearing never takes off a map that the list names for that tablet, and takes nothing off a tablet that has no job.
10. Keeping an unlisted file never costs a tablet a listed map.

## Other rules that a user would notice

### The job list
- A list that isn't JSON in UTF-8, or that names a crew twice, counts as a failed reading. While the job service is down, work on its last list goes on.
- A bad entry in the list is refused, and the rest go ahead. Of two jobs for one file, ignoring ASCII case, an emergency wins, and otherwise the first, and the winner's own entry gives its place in the order. The loser is refused unless it asks for exactly the same thing.
- A job that leaves the list is dropped, and left out of the report.
- A list whose entries are all refused isn't called empty, and a stopped run says nothing of an empty list.

### Finding and saving a map
- A map that's already on the tablet is checked against its checksum, and not downloaded.
- The rack is searched as soon as a job may run, and for whole maps once more just before the download's first request. A second try at the checksum begins in the same way. That look reads each file of the map's name and size that's new, or whose inode or times have changed, on any tablet. The crew isn't given back the turn in which a late copy is noticed.
- A job whose own tablet has a chunk and can't be read waits and tries again.
- When chunks go on a tablet, it's the first waiting twin's that takes them. A chunk that can't be saved anywhere counts as a failed request.
- An old revision that another job needs is saved where that job's download would save chunks, and not on the tablet that's giving it up. An emergency's requests don't wait for that. If it can't be saved, standard error gets `TABLET/MAP: the old revision isn't kept: REASON`.
- A map that was delivered, and is gone, changed or unreadable when the run ends, is reported as not ready. So is one that a stopped run can't check again within 5 s of the signal. The next run keeps it if it's good.

### Shares
- A crew's own jobs go in the order listed. More tablets earn it no more turns, and copying costs none.
- Shares start afresh in each run. A crew has no share saved up after it has been idle, in an outage or held back by the limit on stalled maps.
- A failed request still uses its crew's turn.
- A request that's cut off, or that a busy server refuses, keeps its turn, and is repeated at no cost to its crew. But those that are in flight when the server is first found busy lose their turns if they're refused.

### Emergencies
- Emergencies go in the order listed, and a later one gets only the requests that an earlier one can't use. A later one's work on the disk, such as copying, doesn't wait for an earlier one's download. Their bytes don't come out of their crews' shares.
- A download that twins share has the place of the first twin that's an unfinished emergency, and its requests aren't cut off. Copying for an ordinary twin waits until no emergency is unfinished.

### Failures
- Apart from a busy server's refusals, every kind of failure is retried alike, even a 404 or a full disk. `Retry-After` is ignored, and a 503 or 429 from the job service always counts as a failure.
- Only the chunk that failed waits for its retry. But after eight failures in a row, a download tries only its first missing chunk until that succeeds.
- A map that fails its checksum is downloaded once more, using no chunk from before, and then given up on.
- Saved chunks that have gone missing are fetched again, without using a try at the checksum. A download is given up on if that happens more than `--attempts` times.
- If a download is given up on, so is each twin that lacks the map, even one that's listed later. A later twin whose tablet has the map supplies them all.
- A job that was given up on is tried again in the next run, or at once if it gets a new revision or becomes an emergency. A new emergency twin revives a failing download at once, for all the twins.

### Stalled maps
- The limit on stalled maps holds between crews whatever their weights, among one crew's maps and among emergencies. The listed order gives way to it, but it cuts off no request that has started.
- That limit also holds while a healthy map only needs a worker for work on the disk. Paused maps don't count as waiting, so a stalled emergency may use every worker.
- A map stays stalled if it becomes an emergency, or leaves the list and comes back. No map is stalled when a run starts.

### Clearing
- `--prune` clears every tablet on the first list before any ordinary job begins. While an emergency is unfinished, only the emergencies' tablets are cleared, and the rest wait. A stop ends the clearing where it is.
- A tablet whose turn to be cleared comes after the list has changed also keeps what the latest list names for it.
- Clearing spares a file that a listed map's name leads to under another spelling, as through a link that stays inside the tablet's folder, or on a disk that ignores the case of accented letters.
- A tablet whose folder can't be listed gets `TABLET: not cleared: REASON` on standard error, and its jobs go on. That tablet, or one whose folder is missing, is tried again whenever one of its jobs looks for its map or is about to be given it, until it has been given one. No tablet is cleared twice in a run.

### Kept files and expiry
- Standard error says of a kept file only that it was removed. An empty or unreadable file isn't kept, and one that can't be taken off isn't either.
- A kept file serves any revision with its size and checksum, and its name is compared ignoring ASCII case. It's checked before it's used, and a damaged one costs no try at the checksum. It stays after it has been delivered, and is used until it's removed, even if it has expired.
- Kept files make way, with or without `--prune`, and at no cost in attempts, when the rack's own folder is full, or a tablet with the same device number is. One goes first, and then twice as many each time. They don't make way for other kept files.
- Expiry goes by modification times, and a time in the future counts as recent. All of a map's chunks in the rack expire together, and a kept file goes by the latest time among the tablets that had it. Neither expires while a listed job lacks its map.
- What has expired is removed at the end of a run, unless it was stopped, couldn't read the list or refused a job. That removes only the folders in a `.partial`, and the files in `.partial/cleared`, whose names are 64 hex digits.
- A finished map's chunks wait for the end of the run if the last twin that lacked the map left the list, or if the map was already there and the chunks are on other tablets.
