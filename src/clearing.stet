// Takes the files that no job names off the tablets, for --prune.
part of rack

// A plain file, directly in a tablet's folder.
data OldFile { tablet: Text, name: Text, size: Int, id: FileId, links: Int, modified: FileTime }

fn OldFile.name_and_size(self) -> (Text, Int) { (@name.lower_ascii(), @size) }

// It's the same under any of a file's names.
data FileId { device: Int, inode: Int }

// Returns the tablets that are missing or can't be listed. It only fails if it's cut off. Any other
// trouble is logged, and keeps no job from going on.
pub fn Rack.clear(self, tablets: [Text], listed: [Target]) -> Set<Text> {
  // It takes nothing off any other tablet, nor any map that's listed for this one.
  claim before Rack.take_off(_, file, _, _) {
    tablets.has(file.tablet)
      and not file.name.starts_with(".")
      and every target in listed { target.place() != jobs.place_of(file.tablet, file.name) }
  }

  // No crew loses a map that it needs, whatever its revision or its capitals.
  claim before Rack.take_off(_, file, _, _) {
    every target in listed {
      target.tablet != file.tablet or target.map.lower_ascii() != file.name.lower_ascii()
    }
  }

  claim never uses io.remove except [Rack.take_off]

  places = Set.of(listed.map(target => target.place()))
  var unnamed = List<OldFile>(), missed = Set<Text>()
  for tablet in tablets {
    found = @unnamed_files(tablet, places) catch e {
      log_trouble("{tablet}: not cleared", e)
      none
    }

    if found is some(files) { unnamed.extend(files) } else { missed.add(tablet) }
  }

  if not unnamed.is_empty() {
    in_use = @files_behind(listed)
    @take_all_off(unnamed.filter(file => not in_use.has(file.id)), listed)
  }

  missed
}

fn Rack.take_all_off(self, old_files: [OldFile], listed: [Target]) {
  claim before Rack.take_off(_, file, _, _) { old_files.has(file) }

  by_name = listed.group_by(target => (target.map.lower_ascii(), Int(target.size)))

  // The files that may have to be saved as chunks go last, when there's the most room for that.
  var secured = Set<Edition>()
  for file in old_files.sorted_by(file => by_name.has(file.name_and_size())) {
    @take_off(file, by_name.get(file.name_and_size()) else [], edit secured) catch e {
      what = "{file.tablet}/{file.name}: not removed"
      match e {
        handover.NowhereToSave(nowhere) => nowhere.log(what)
        io.Error(error) => log_trouble(what, error)
      }
    }
  }

  // One sync does for all of a tablet's files.
  for tablet in Set.of(old_files.map(file => file.tablet)) {
    io.sync("{@folder}/{tablet}") catch e { log_trouble("{tablet}: not cleared", e) }
  }
}

// Returns none if the tablet isn't in the rack.
fn Rack.unnamed_files(self, tablet: Str, places: Set<Text>) -> List<OldFile>? {
  claim never uses files except [files.read]
  claim if succeeds and result is some(files) {
    every file in files {
      file.tablet == tablet
        and not file.name.starts_with(".")
        and not places.has(jobs.place_of(tablet, file.name))
    }
  }

  folder: Path = "{@folder}/{tablet}"
  kind = file_details.metadata(folder, follow: false)?.kind

  // It may lead to a tablet that has no job.
  if kind is some(:link) {
    log("{tablet}: not cleared: its folder is a link")
    return []
  }

  if kind is not some(:folder) { return none }

  // Each name is looked up by itself, so that one broken file can't hide the rest.
  var files = List<OldFile>()
  for name in io.list_names(folder) {
    if name.starts_with(".") or places.has(jobs.place_of(tablet, name)) { continue }
    let_others_run(folder)
    found = file_details.metadata(@file_on(tablet, name), follow: false) catch e {
      log_trouble("{tablet}/{name}: not removed", e)
      continue
    }

    if found is some(file) and file.kind is :file {
      id = FileId { device: file.device, inode: file.inode }
      files.push(OldFile {
        tablet,
        name,
        size: file.size,
        id,
        links: file.links,
        modified: file.modified,
      })
    }
  }

  files
}

// A listed name may lead to a file that's spelled another way, through a link or on a disk that
// ignores more than ASCII case.
fn Rack.files_behind(self, listed: [Target]) -> Set<FileId> {
  var ids = Set<FileId>()
  for target in listed {
    let_others_run(@folder)
    found = @file_behind(target) catch _ { continue }
    if found is some(id) { ids.add(id) }
  }

  ids
}

fn Rack.file_behind(self, target: Target) -> FileId? {
  // A map doesn't need its other hard links.
  own = try file_details.metadata(@map_file(target), follow: false)
  folder = try file_details.metadata("{@folder}/{target.tablet}", follow: false)
  if own.kind is :file and own.links > 1 and folder.kind is :folder { return none }

  stat = try io.stat(@map_file(target))
  FileId { device: stat.device, inode: stat.inode }
}

// `lookalikes` are the listed maps with the file's name and size. None of them may have to be
// downloaded because the file has gone. `secured` has the maps that are known to be safe from that.
fn Rack.take_off(self, file: OldFile, lookalikes: [Target], edit secured: Set<Edition>) {
  path = @file_on(file.tablet, file.name)
  var safe = List<Edition>(), added = List<Path>()
  {
    // An empty map needs no request anyway.
    if file.size > 0 and is_recent(file.modified, Clock.now()) {
      @keep(file, edit added) catch _ {
        tasks.uncanceled(forever, () => undo_saves(replace(edit added, [])))
      }
    }

    for edition, twins in lookalikes.group_by(target => target.edition()) {
      if secured.has(edition) or not handover.is_their_map(path, twins) { continue }
      added.append(handover.save_as_chunks(self, path, twins))
      safe.push(edition)
    }

    // If the removal were cut off, the file could go without a word.
    let_others_run(path)
    tasks.uncanceled(forever, () => io.remove(path, durable: false))
  } catch e {
    // The file is still there to be copied, and the copy may need the room.
    undo_saves(added)
    fail e
  }

  secured.extend(safe)
  log("{file.tablet}/{file.name}: removed")
}
