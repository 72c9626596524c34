# Notes

## Rules that must always hold
1. A map in a tablet's folder is whole and all from one revision. Whatever its size, it's only ready if all of it matches its checksum.
2. A good chunk that's in the rack, or on its way, isn't fetched again: not for another tablet, not after an emergency, a failure or a stop and restart, and not because its job was off the list. The exceptions are a map whose chunks turn out not to match its checksum, chunks that have expired, which takes at least 7 days, and chunks that are gone or are on another tablet that can't be read.
3. Crews with work waiting get bytes in proportion to their weights, and even the lightest gets its turn. That holds through scattered failures, stalls among them, and however few requests the server takes at once. It gives way to the limit on stalled maps.
4. While an emergency job is unfinished, no ordinary transfer runs.
5. A stalled request can't hang the run. It times out, and is retried after growing waits.
6. The dispatcher is never told that a map is ready when it isn't, or when its tablet's folder has left the rack.
7. Stalled maps never take the last of two or more workers from a healthy map that could use it.
8. Trouble with one tablet never keeps a map from another, and a file that can't be taken off keeps no map from any tablet. The exception is a mount that has hung.
9. Clearing never takes off a map that the list names for that tablet, and takes nothing off a tablet that has no job.
10. Keeping an unlisted file never costs a tablet a listed map.

## Other rules that a user would notice
- A run ends when its list is done. An emergency that's listed after that needs another run.
- Jobs are twins if their `map`, `revision`, `size` and `sha256` are all the same. Twins share one download, with one count of failures, waits, attempts, stalls and tries at the checksum.
- If any tablet in the rack, listed or not, has a file with the map's name, size and checksum, or `--prune` has kept one, a job gets a copy of its own and requests nothing. A source that's wrong, unreadable or gone is passed over, and left as it is.
- A download uses its map's chunks wherever in the rack they were saved. The rack is searched as soon as a job may run, and for whole maps once more just before the download's first request, which is when it begins. A second try at the checksum begins in the same way. That look reads each file of the map's name and size that's new, or whose inode or times have changed, on any tablet. The crew isn't given back the turn in which a late copy is noticed, and a late tablet's chunks aren't used.
- A chunk that's only on an unreadable tablet is fetched again for another tablet. A job whose own tablet has the chunk waits and tries again.
- Chunks are saved in the rack's own folder, or failing that on the first waiting twin's tablet that takes them. A chunk that can't be saved anywhere counts as a failed request.
- Saved chunks that have gone missing are fetched again, without using a try at the checksum. A download is given up on if that happens more than `--attempts` times.
- Each chunk is charged to the crew whose turn fetched it, and is free to the others. More tablets earn a crew no more turns, and copying costs none.
- While one twin is an unfinished emergency, the download is an emergency in the place of the first such twin, and its requests aren't cut off. Copying for an ordinary twin waits until no emergency is unfinished.
- If a download is given up on, so is each twin that lacks the map, even one that's listed later. A new emergency twin revives a failing download at once, for all of them. A later twin whose tablet has the map supplies them too.
- A tablet that's full or can't be written to fails alone, with attempts of its own.
- A failing emergency keeps ordinary work paused until it's ready or given up on, even while it waits for a retry.
- Emergencies go in the order listed, and a later one gets only the requests that an earlier one can't use. Their bytes don't come out of their crews' shares. A later one's work on the disk, such as copying, doesn't wait for an earlier one's download.
- An emergency cuts off ordinary requests that are in flight. Those unfinished chunks are fetched again, at no cost to their crews.
- A crew's own jobs go in the order listed. A crew that has been idle has no share saved up, and shares start afresh in each run.
- A crew doesn't get back a share that it lost in an outage.
- Turns go to the crews that have searched the rack, so the first to do that may get up to `--parallel` chunks ahead of the rest. So the requests that are in flight when the server is first found busy don't keep their places in line if they're refused.
- A 503 or 429 that a busy server excuses isn't a failure, and isn't logged. `Retry-After` is ignored. The same answers from the job service always count as failures.
- While the server is busy, the limit on stalled maps is half of the requests that it's sent at once, rounded down but at least one.
- A failed request still uses its crew's turn. Only the chunk that failed waits for its retry. But after eight failures in a row, a download tries only its first missing chunk until that succeeds.
- The limit on stalled maps, which README.md gives, holds between crews whatever their weights, among one crew's maps and among emergencies. The listed order gives way to it, and a crew doesn't get back the share that it loses this way. It cuts off no request that has started.
- That limit also holds while a healthy map only needs a worker for work on the disk. Paused maps don't count as waiting, so a stalled emergency may use every worker.
- A request times out if it's silent for `--timeout` at any point, or trickles for 20 times that. No other failure stalls a map.
- A map stays stalled if it becomes an emergency, or leaves the list and comes back. No map is stalled when a run starts.
- Every kind of failure is retried alike, even a 404 or a full disk. A job that was given up on is tried again in the next run, or at once if it gets a new revision or becomes an emergency.
- A map that fails its checksum is downloaded once more, using no chunk from before, and then given up on.
- A tablet keeps its old revision of a map until all of the new one has come. Maps that are no longer listed are only removed by `--prune`.
- An old revision that another listed job needs is saved where that job's download would save chunks, and not on the tablet that's giving it up. An emergency's delivery waits for that, but not its requests. If it can't be saved, standard error gets `TABLET/MAP: the old revision isn't kept: REASON`.
- A map that's already on the tablet is checked against its checksum, and not downloaded.
- A map that was delivered, and is gone, changed or unreadable when the run ends, is reported as not ready. So is one whose tablet has left the rack, and one that a stopped run can't check again within 5 s of the signal. The next run keeps it if it's good.
- A job that leaves the list is dropped, and left out of the report.
- Once no twin is listed, all of a map's chunks in the rack expire together, 7 days after the last of them was saved. That goes by the chunk files' modification times, and a time in the future counts as recent. They never expire while a listed twin lacks the map, and they go once every listed twin is ready. That waits for the end of the run if the last twin that lacked the map left the list, or if the map was already there and the chunks are on other tablets.
- Expired chunks are removed at the end of a run, unless it was stopped, couldn't read the list or refused a job. That removes only the folders in a `.partial`, and the files in `.partial/cleared`, whose names are 64 hex digits. Nothing else limits the space that kept chunks take.
- A run that put any map on a tablet ends by saying how many bytes it downloaded and delivered, even if it was stopped.
- A list whose entries are all refused isn't called empty, and a stopped run says nothing of an empty list.
- A list that isn't JSON in UTF-8, or that names a crew twice, counts as a failed reading.
- A bad entry in the list is refused, and the rest go ahead. Of two jobs for one file, ignoring ASCII case, an emergency wins, and otherwise the first, and the winner's own entry gives its place in the order. The loser is refused unless it asks for exactly the same thing.
- While the job service is down, work on its last list goes on.
- A tablet's folder may be a mount point, but not a link that leads out of the rack.
- `--prune` clears every tablet on the first list before any ordinary job begins. While an emergency is unfinished, only the emergencies' tablets are cleared, and the rest wait. That includes saving as chunks any file of theirs that another tablet needs, even for an ordinary job.
- A tablet whose turn to be cleared comes after the list has changed also keeps what the latest list names for it.
- Clearing spares a file that a listed map's name leads to under another spelling, as through a link, or on a disk that ignores the case of accented letters.
- A tablet whose folder can't be listed gets `TABLET: not cleared: REASON` on standard error, and its jobs go on. That tablet, or one whose folder is missing, is tried again whenever one of its jobs looks for its map or is about to be given it, until it has been given one. No tablet is cleared twice in a run, even if its folder was only an empty mount point at first.
- A recent file is kept before it leaves its tablet, so an emergency also waits while those on its own tablet are read and kept. Standard error says only that it was removed. An empty or unreadable file isn't kept, and one that can't be taken off isn't either.
- A kept file serves any revision with its size and checksum, and its name is compared ignoring ASCII case. It's checked before it's used, and a damaged one costs no try at the checksum.
- A kept file expires by the latest modification time among the tablets that had it, and a time in the future counts as recent. It stays after it has been delivered, and never expires while a listed job lacks its map. Until it's removed, it's used even if it has expired.
- Kept files make way, with or without `--prune`, and at no cost in attempts, when the rack's own folder is full, or a tablet with the same device number is. One goes first, and then twice as many each time. They don't make way for other kept files.
- A stop ends the clearing where it is. A file that was removed just before a power cut may come back.
