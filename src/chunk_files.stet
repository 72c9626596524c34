// The files that hold the chunks of unfinished maps.
import io
import ./rack { Shelf }

// Chunks go in the rack's own folder, where no tablet can run out of room for them or take them
// away. But that folder may be too small, or be nothing but a place to mount the tablets. So this
// then tries each of the `tablets` in turn, and fails as the last one did.
pub fn on_first_shelf<R: Owned>(
  tablets: fn() -> List<Text>,
  save: fn(Shelf) -> R fails io.Error,
) -> R {
  var trouble = { return save(:rack) } catch e { e }

  for name in tablets() {
    return save(:tablet(name)) catch e {
      trouble = e
      continue
    }
  }

  fail trouble
}
