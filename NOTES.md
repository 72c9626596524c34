# Notes

## Open questions about the spec
- **Should the command stay up all night for emergencies?** It ends once every listed job is ready or given up on. An emergency that's listed after that needs another run.
- **Should an emergency that keeps failing hold up the rest?** It does: ordinary transfers stay paused while it waits for a retry, until it's ready or given up on.
- **Should tablets that need the same map share one download?** They don't. Each job fetches its own copy, out of its own crew's share.

## Rules that must always hold
1. A map in a tablet's folder is whole, and all from one revision.
2. A chunk that has been saved isn't fetched again, whether after an emergency, a failure, or a stop and restart. The one exception is a map whose chunks turn out not to match its checksum.
3. Crews with work waiting get bytes in proportion to their weights, and even the lightest gets its turn.
4. While an emergency job is unfinished, no ordinary transfer runs.
5. A stalled request can't hang the run. It times out, and is retried after growing waits.
6. The dispatcher is never told that a map is ready when it isn't.
