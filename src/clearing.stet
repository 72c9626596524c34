// Takes the files that no job names off the tablets, for --prune.
part of rack

// A plain file, directly in a tablet's folder.
data OldFile { tablet: Text, name: Text }

// Fails only if it's cut off. Any other trouble is logged, and keeps no job from going on.
pub fn Rack.clear(self, tablets: [Text], listed: [Target]) {
  places = Set.of(listed.map(target => target.place()))
  for tablet in tablets {
    names = @names_on(tablet) catch e {
      if tasks.is_canceled() { fail e }
      log("{tablet}: not cleared: {e.unquoted()}")
      continue
    }

    for name in names {
      if is_kept(tablet, name, places) { continue }
      let_others_run(@folder)
      @take_off(OldFile { tablet, name }) catch e {
        if tasks.is_canceled() { fail e }
        log("{tablet}/{name}: not removed: {e.unquoted()}")
      }
    }

    // One sync does for all of a tablet's files.
    io.sync("{@folder}/{tablet}") catch e { log("{tablet}: not cleared: {e.unquoted()}") }
  }
}

// None is looked up here, so that one broken file can't hide the rest.
fn Rack.names_on(self, tablet: Str) -> List<Text> {
  folder: Path = "{@folder}/{tablet}"
  if io.stat(folder)?.kind is some(:folder) { io.list_names(folder) } else { [] }
}

fn is_kept(tablet: Str, name: Str, places: Set<Text>) -> Bool {
  name.starts_with(".") or places.has(jobs.place_of(tablet, name))
}

fn Rack.take_off(self, file: OldFile) {
  path = @file_on(file.tablet, file.name)
  if file_details.metadata(path, follow: false)?.kind is not some(:file) { return }

  // If this were cut off, the file could go without a word.
  tasks.uncanceled(forever, () => io.remove(path, durable: false))
  log("{file.tablet}/{file.name}: removed")
}

fn log(message: Str) { Log.line("{system.unquoted_line(message)}") }
