# Crew tablet map preloader

Downloads tomorrow's site maps into a folder for each tablet, over one slow connection. Crews share the connection by weight, an emergency job pauses the rest, and finished chunks are kept through pauses, failures and restarts.

## Running it

    stet release -o out/preload
    JOBS_URL=http://127.0.0.1:8000 MAPS_URL=http://127.0.0.1:8000 out/preload rack

Each map becomes the file `rack/TABLET/MAP`. Until then its chunks are in `rack/TABLET/.partial/`. Progress and failures go to standard error. Once every job is ready or given up on, it prints a line for each and exits:

    ready      north-1/oak-street.pdf (revision r7)

Ctrl-C or SIGTERM stops it cleanly, and the same command resumes.

| Option | Default | Meaning |
|-|-|-|
| `--parallel N` | 4 | How many 64 KiB chunks to fetch at once |
| `--poll TIME` | 5s | How often to read the job list, and so how soon an emergency is noticed |
| `--timeout TIME` | 30s | How long a request may be silent. A whole request may take 20 times that |
| `--attempts N` | 20 | Give up after this many failures in a row. The waits double from 1 s to 1 min |

| Exit code | Meaning |
|-|-|
| 0 | Every listed map is ready |
| 1 | A job was given up on or refused |
| 2 | It couldn't start: a bad option or address, or a rack that's unusable or in use by another run |
| 3 | The job list couldn't be read, at the start or for the last check at the end |

## The two services

**`GET $JOBS_URL/jobs`** lists the work, in at most 16 MiB. If the reply has an `ETag`, later requests send it as `If-None-Match`, and a 304 means that nothing has changed.

```json
{
  "crews": {"north": 3, "south": 1},
  "jobs": [
    {"crew": "north", "tablet": "north-1", "map": "oak-street.pdf", "revision": "r7", "size": 5,
     "sha256": "2cf24dba5fb0a30e26e83b2ac5b9e29e1b161e5c1fa7425e73043362938b9824", "emergency": false}
  ]
}
```

A weight is a whole number from 1 to 10,000. `tablet`, `map` and `revision` are names of 1 to 255 bytes, with no slash, backslash, ASCII control character or leading dot. `sha256` is the whole map's checksum, in lower case. `emergency` may be left out.

**`GET $MAPS_URL/maps/MAP/REVISION`**, with `Range: bytes=FIRST-LAST`, serves one chunk. The reply has to be a 206 with exactly those bytes and `Content-Range: bytes FIRST-LAST/SIZE`, as an ordinary static file server's is.

## What's proved, and what's tested

Proved, of the code that makes each decision:
- **Shares.** Over any stretch of turns in which two crews are both waiting and the weights don't change, each is granted bytes in proportion to its weight, to within 76 KB. So the lightest can't be passed over forever. That the jobs are offered to this rule correctly, and that the granted bytes arrive, is only tested.
- **Emergencies.** While the schedule has an unfinished emergency, it starts no ordinary step, and says to cut off any that's running. Cutting them off, and getting the emergency done, are only tested.
- **Finished chunks.** The schedule never asks for a chunk that it has on record as saved. Keeping that record as the list changes, and rebuilding it from the disk after a restart, are only tested.
- **Retries.** A failing job offers no step before its retry time. That the waits grow, and that requests time out, is only tested.

Checked at run time, for every map: its joined chunks have to match the listed checksum. It's proved that the step which publishes a map renames it into place only after that check has passed. The check itself, and the final report, are only tested.

The tests run the whole command against fakes of both services, with stalls, outages, revisions, signals, kills, power cuts and a failing disk. test/depot.py runs the built program against real HTTP servers on a slow link.
