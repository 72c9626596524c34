// Takes the files that no job names off the tablets, for --prune.
import file_details
import io
import system { FileTime }
import tasks
import ./checking { is_copy }
import ./expiry
import ./handover
import ./jobs { Edition, Target }
import ./keeping
import ./logging { log, log_trouble }
import ./rack { Rack, let_others_run, undo_saves }

// A plain file, directly in a tablet's folder.
pub data OldFile { tablet: Text, name: Text, size: Int, id: FileId, links: Int, modified: FileTime }

fn OldFile.name_and_size(self) -> (Text, Int) { (@name.lower_ascii(), @size) }

// It's the same under any of a file's names.
pub data FileId { device: Int, inode: Int }

// Returns the tablets that are missing or can't be listed. It only fails if it's cut off. Any other
// trouble is logged, and keeps no job from going on.
pub fn clear(rack: Rack, tablets: [Text], listed: [Target]) -> Set<Text> {
  // It takes nothing off any other tablet, nor any map that's listed for this one.
  claim before take_off(_, file, _) {
    tablets.has(file.tablet)
      and not file.name.starts_with(".")
      and every target in listed { target.place() != jobs.place_of(file.tablet, file.name) }
  }

  // No crew loses a map that it needs, whatever its revision or its capitals.
  claim before take_off(_, file, _) {
    every target in listed {
      target.tablet != file.tablet or target.map.lower_ascii() != file.name.lower_ascii()
    }
  }

  claim never uses io.remove except [take_off]

  places = Set.of(listed.map(target => target.place()))
  var unnamed = List<OldFile>(), missed = Set<Text>()
  for tablet in tablets {
    found = unnamed_files(rack, tablet, places) catch e {
      log_trouble("{tablet}: not cleared", e)
      none
    }

    if found is some(files) { unnamed.extend(files) } else { missed.add(tablet) }
  }

  if not unnamed.is_empty() {
    in_use = files_behind(rack, listed)
    take_all_off(rack, unnamed.filter(file => not in_use.has(file.id)), listed)
  }

  missed
}

fn take_all_off(rack: Rack, old_files: [OldFile], listed: [Target]) {
  claim before take_off(_, file, _) { old_files.has(file) }

  by_name = listed.group_by(target => (target.map.lower_ascii(), Int(target.size)))

  // The maps that no longer depend on any of these files.
  var safe_maps = Set<Edition>()

  // The files that may have to be saved as chunks go last, when there's the most room for that.
  for file in old_files.sorted_by(file => by_name.has(file.name_and_size())) {
    at_risk = (by_name.get(file.name_and_size()) else []).filter(
      target => not safe_maps.has(target.edition())
    )
    backup = take_off(rack, file, at_risk) catch e {
      what = "{file.tablet}/{file.name}: not removed"
      match e {
        handover.NowhereToSave(nowhere) => nowhere.log(what)
        io.Error(error) => log_trouble(what, error)
      }

      continue
    }

    safe_maps.extend(backup.maps)
    log("{file.tablet}/{file.name}: removed")
  }

  // One sync does for all of a tablet's files.
  for tablet in Set.of(old_files.map(file => file.tablet)) {
    io.sync(rack.tablet_folder(tablet)) catch e { log_trouble("{tablet}: not cleared", e) }
  }
}

// Returns none if the tablet isn't in the rack.
fn unnamed_files(rack: Rack, tablet: Str, places: Set<Text>) -> List<OldFile>? {
  claim never uses files except [files.read]
  claim if succeeds and result is some(files) {
    every file in files {
      file.tablet == tablet
        and not file.name.starts_with(".")
        and not places.has(jobs.place_of(tablet, file.name))
    }
  }

  folder = rack.tablet_folder(tablet)
  kind = file_details.metadata(folder, follow: false)?.kind

  // It may lead to a tablet that has no job.
  if kind is some(:link) {
    log("{tablet}: not cleared: its folder is a link")
    return []
  }

  if kind is not some(:folder) { return none }

  // Each name is looked up by itself, so that one broken file can't hide the rest.
  var files = List<OldFile>()
  for name in io.list_names(folder) {
    if name.starts_with(".") or places.has(jobs.place_of(tablet, name)) { continue }
    let_others_run(folder)
    found = file_details.metadata(rack.file_on(tablet, name), follow: false) catch e {
      log_trouble("{tablet}/{name}: not removed", e)
      continue
    }

    if found is some(file) and file.kind is :file {
      id = FileId { device: file.device, inode: file.inode }
      files.push(OldFile {
        tablet,
        name,
        size: file.size,
        id,
        links: file.links,
        modified: file.modified,
      })
    }
  }

  files
}

// A listed name may lead to a file that's spelled another way, through a link or on a disk that
// ignores more than ASCII case.
fn files_behind(rack: Rack, listed: [Target]) -> Set<FileId> {
  var ids = Set<FileId>()
  for target in listed {
    let_others_run(rack.folder)
    found = file_behind(rack, target) catch _ { continue }
    if found is some(id) { ids.add(id) }
  }

  ids
}

fn file_behind(rack: Rack, target: Target) -> FileId? {
  // A map doesn't need its other hard links.
  own = try file_details.metadata(rack.map_file(target), follow: false)
  folder = try file_details.metadata(rack.tablet_folder(target.tablet), follow: false)
  if own.kind is :file and own.links > 1 and folder.kind is :folder { return none }

  stat = try io.stat(rack.map_file(target))
  FileId { device: stat.device, inode: stat.inode }
}

// What has been saved of a file before it goes.
data Backup {
  maps: List<Edition> = [],    // the listed maps that it turned out to be
  new_files: List<Path> = [],  // its whole copy and its chunks, unless those were there already
}

// `at_risk` are the jobs whose map this file may be, going by its name and size.
fn take_off(rack: Rack, file: OldFile, at_risk: [Target]) -> Backup {
  var backup = Backup {}
  {
    backup.add_whole_copy(rack, file)
    backup.add_chunks(rack, file, at_risk)
    remove(rack.file_on(file.tablet, file.name))
  } catch e {
    // The file is still there to be copied, and the copy may need the room.
    undo_saves(backup.new_files)
    fail e
  }

  backup
}

// This is only in case the list is wrong, so the file goes even if it fails.
fn Backup.add_whole_copy(edit self, rack: Rack, file: OldFile) {
  // An empty map needs no request anyway.
  if file.size == 0 or not expiry.is_recent(file.modified, Clock.now()) { return }
  kept = keeping.keep_whole_copy(rack, file) catch _ { return }
  if kept is some(new_file) { @new_files.push(new_file) }
}

// A listed map mustn't have to be downloaded because the file has gone, so it stays if this fails.
fn Backup.add_chunks(edit self, rack: Rack, file: OldFile, at_risk: [Target]) {
  path = rack.file_on(file.tablet, file.name)
  for edition, twins in at_risk.group_by(target => target.edition()) {
    if not is_copy(path, twins[0]) { continue }
    @new_files.append(handover.save_as_chunks(rack, path, twins))
    @maps.push(edition)
  }
}

// If the removal were cut off, the file could go without a word.
fn remove(file: Path) {
  let_others_run(file)
  tasks.uncanceled(forever, () => io.remove(file, durable: false))
}
