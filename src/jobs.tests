fn entry(
  tablet: Str,
  map: Str = "oak",
  revision: Str = "r1",
  crew: Str = "north",
  emergency: Bool = false,
) -> Text {
  json.object()
    .put("crew", crew)
    .put("tablet", tablet)
    .put("map", map)
    .put("revision", revision)
    .put("size", 5)
    .put("sha256", "a".repeat(64))
    .put("emergency", emergency)
    .finish()
}

fn list_of(entries: [Text], crews: Str = `{"north": 3}`) -> JobList {
  parse("\{\"crews\": {crews}, \"jobs\": [{entries.join(",")}]\}")
}

test "a job has its crew's weight" {
  target = Target { tablet: "t1", map: "oak", revision: "r1", size: 5, sha256: "a".repeat(64) }
  expect list_of([entry("t1")]) == JobList { jobs: [Job { target, crew: "north", weight: 3 }] }
}

test "a body that isn't a job list is an error, and not an empty list" {
  expect parse(each("", "<html>", `{}`, `{"crews": {}, "jobs": [`)) fails _
}

test "a name that isn't a plain file name refuses its job, and no other" {
  name = each("", "..", ".partial", "a/b", "a\\b", "a\nb", "a".repeat(256))
  bad = each(entry(name), entry("t1", map: name), entry("t1", revision: name))
  list = list_of([bad, entry("t2")])
  expect list.jobs.map(job => job.target.label()) == ["t2/oak (revision r1)"]
  expect list.refusals.size == 1 and list.refusals[0].contains("must be a file name")
}

test "a bad size or checksum refuses its job" {
  bad = each(entry("t1").replace(":5", ":-1"), entry("t1").replace("aaaa", "zzzz"))
  list = list_of([bad])
  expect list.jobs.is_empty() and list.refusals.size == 1
}

test "a crew with no usable weight has its jobs refused" {
  weight = each("0", "-1", "1.5", "10001", "null")
  list = list_of(
    [entry("t1"), entry("t2", crew: "south"), entry("t3", crew: "east")],
    crews: "\{\"north\": {weight}, \"south\": 10000\}",
  )
  expect list.jobs.map(job => job.weight) == [10_000]
  expect list.refusals == [
    "job 1: its crew's weight must be a whole number from 1 to 10000",
    "job 3: its crew isn't listed",
  ]
}

test "a map that's listed again as an emergency is one job, an emergency" {
  list = list_of([entry("t1"), entry("t1", emergency: true), entry("t1")])
  expect list.jobs.map(job => job.is_emergency) == [true] and list.refusals.is_empty()
}

test "of two jobs that need one file, the loser is refused" {
  expect list_of([entry("t1"), entry("T1")]).refusals
    == ["T1/oak (revision r1): another job needs the same file"]
  expect list_of([entry("t1"), entry("t1", revision: "r2", emergency: true)]).refusals
    == ["t1/oak (revision r1): another job needs the same file"]
}

test "a job with the same revision name but another checksum or size isn't the same job" {
  other = each(entry("t1").replace("aaaa", "bbbb"), entry("t1").replace(":5", ":6"))
  list = list_of([entry("t1"), other])
  expect list.jobs == list_of([entry("t1")]).jobs and list.refusals.size == 1
}

test "of two emergencies that need one file, the first wins" {
  list = list_of([entry("t1", emergency: true), entry("t1", revision: "r2", emergency: true)])
  expect list.refusals == ["t1/oak (revision r2): another job needs the same file"]
}

test "jobs only clash if both their tablet and their map are the same, ignoring case" {
  expect list_of([entry("t1", map: "oak"), entry("t1", map: "OAK")]).refusals.size == 1
  expect list_of([entry("t1", map: "1oak"), entry("t11", map: "oak")]).jobs.size == 2
}

test "a name may have 255 bytes, and a checksum has to have 64" {
  longest = "é".repeat(127) + "x"
  expect list_of([entry(longest, map: longest, revision: longest)]).jobs.size == 1
  checksum = "a".repeat(each(63, 65))
  expect list_of([entry("t1").replace("a".repeat(64), checksum)]).refusals.size == 1
}

test "a job that's listed again as an emergency goes after the emergencies listed before that" {
  list = list_of([entry("t1"), entry("t2", emergency: true), entry("t1", emergency: true)])
  expect list.jobs.map(job => job.target.tablet) == ["t2", "t1"]
}

test "a job isn't refused if an emergency that's listed later asks for the same thing" {
  list = list_of([
    entry("t1"),
    entry("t1", revision: "r2"),
    entry("t1", revision: "r2", emergency: true),
  ])
  expect list.refusals == ["t1/oak (revision r1): another job needs the same file"]
}

data Listing { is_second_tablet: Bool, is_second_revision: Bool, is_emergency: Bool }

fn Listing.tablet(self) -> Str {
  if @is_second_tablet { "t2" } else { "t1" }
}

fn Listing.revision(self) -> Str {
  if @is_second_revision { "r2" } else { "r1" }
}

fn Listing.label(self) -> Text { "{@tablet()}/oak (revision {@revision()})" }

test "however entries clash, the winners keep their order, and just the undelivered are refused" (
  listings: List<Listing>,
) {
  list = list_of(listings.map(each => {
    entry(each.tablet(), revision: each.revision(), emergency: each.is_emergency)
  }))

  var winners = List<Listing>()
  for position, listing in listings {
    first = listings.find_where(other => other.tablet() == listing.tablet() and other.is_emergency)
      else listings.find_where(other => other.tablet() == listing.tablet())
    if first == position { winners.push(listing) }
  }

  expect list.jobs.map(job => (job.target.label(), job.is_emergency))
    == winners.map(winner => (winner.label(), winner.is_emergency))

  undelivered = listings.filter(each => winners.all(winner => winner.label() != each.label()))
  expect Set.of(list.refusals)
    == Set.of(undelivered.map(each => "{each.label()}: another job needs the same file"))
}
