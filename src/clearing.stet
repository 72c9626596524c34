// Takes the files that no job names off the tablets, for --prune.
part of rack

// A plain file, directly in a tablet's folder.
data OldFile { tablet: Text, name: Text, id: FileId }

// It's the same under any of a file's names.
data FileId { device: Int, inode: Int }

// Fails only if it's cut off. Any other trouble is logged, and keeps no job from going on.
pub fn Rack.clear(self, tablets: [Text], listed: [Target]) {
  places = Set.of(listed.map(target => target.place()))
  var unnamed = List<OldFile>()
  for tablet in tablets {
    unnamed.append(@unnamed_files(tablet, places) catch e {
      log_trouble("{tablet}: not cleared", e)
      continue
    })
  }

  if unnamed.is_empty() { return }
  in_use = @files_behind(listed)
  old_files = unnamed.filter(file => not in_use.has(file.id))
  for file in old_files {
    @take_off(file) catch e { log_trouble("{file.tablet}/{file.name}: not removed", e) }
  }

  // One sync does for all of a tablet's files.
  for tablet in Set.of(old_files.map(file => file.tablet)) {
    io.sync("{@folder}/{tablet}") catch e { log_trouble("{tablet}: not cleared", e) }
  }
}

fn Rack.unnamed_files(self, tablet: Str, places: Set<Text>) -> List<OldFile> {
  folder: Path = "{@folder}/{tablet}"
  kind = file_details.metadata(folder, follow: false)?.kind

  // It may lead to a tablet that has no job.
  if kind is some(:link) { log("{tablet}: not cleared: its folder is a link") }
  if kind is not some(:folder) { return [] }

  // Each name is looked up by itself, so that one broken file can't hide the rest.
  var files = List<OldFile>()
  for name in io.list_names(folder) {
    if name.starts_with(".") or places.has(jobs.place_of(tablet, name)) { continue }
    let_others_run(folder)
    found = file_details.metadata(@file_on(tablet, name), follow: false) catch e {
      log_trouble("{tablet}/{name}: not removed", e)
      continue
    }

    if found is some(file) and file.kind is :file {
      files.push(OldFile { tablet, name, id: FileId { device: file.device, inode: file.inode } })
    }
  }

  files
}

// A listed name may lead to a file that's spelled another way, through a link or on a disk that
// ignores more than ASCII case.
fn Rack.files_behind(self, listed: [Target]) -> Set<FileId> {
  var ids = Set<FileId>()
  for target in listed {
    let_others_run(@folder)
    found = @file_behind(target) catch _ { continue }
    if found is some(id) { ids.add(id) }
  }

  ids
}

fn Rack.file_behind(self, target: Target) -> FileId? {
  // A map doesn't need its other hard links.
  own = try file_details.metadata(@map_file(target), follow: false)
  folder = try file_details.metadata("{@folder}/{target.tablet}", follow: false)
  if own.kind is :file and own.links > 1 and folder.kind is :folder { return none }

  stat = try io.stat(@map_file(target))
  FileId { device: stat.device, inode: stat.inode }
}

fn Rack.take_off(self, file: OldFile) {
  let_others_run(@folder)

  // If this were cut off, the file could go without a word.
  tasks.uncanceled(forever, () => io.remove(@file_on(file.tablet, file.name), durable: false))
  log("{file.tablet}/{file.name}: removed")
}

// Once the work is cut off, files can seem to fail when nothing is wrong with them.
fn log_trouble(what: Str, error: io.Error) {
  if tasks.is_canceled() { fail error }
  log("{what}: {error.unquoted()}")
}

fn log(message: Str) { Log.line("{system.unquoted_line(message)}") }
