// Saves every box of the map. They're written as they're found, as there may be too many to keep.
import file_changes
import file_details
import io
import parallel
import sockets { SignalQueue }
import unix { SignalKind }
import ../map/mapper { Mapper }
import ../map/survey { Survey }
import ../map/tally { Tally }
import ./box_list { RowWriter }

// Each hidden file that's cleared costs every save a little, so only this many are.
const hidden_files_cleared = 8

// Returns the tally of the boxes that were saved.
pub fn save_boxes(mapper: Mapper, path: Path) -> Tally {
  claim if succeeds {
    result.counts(mapper.map()) and result.shares_out(mapper.grid.pose_count)
  }

  rows = RowWriter(mapper.grid)
  var listing = Survey(mapper)

  // A save that fails removes its unfinished file, which may have gigabytes. A pipe has no such
  // file, and a write to it can block, so there a signal is left to end the program at once.
  is_replaced = is_ordinary_file(path, follow: true)
  caught: List<SignalKind> = if is_replaced { [:int, :term, :hup] } else { [] }

  // `until_signal` would do too, but it makes a large save about 15% slower.
  sockets.receive_signals(caught, signals => {
    if is_replaced { clear_hidden_files(path, hidden_files_cleared) }
    if is_ordinary_file(path, follow: false) {
      save_to_file(edit listing, rows, path, signals)
    } else {
      send(edit listing, rows, path, signals)
    }

    stop_at_signal(signals, path)
  })

  listing.tally()
}

// A file that doesn't exist yet counts as one. If this can't tell, `send` will report the reason.
fn is_ordinary_file(path: Path, follow: Bool) -> Bool {
  // On a Mac, these look like the files that they're open on.
  if "{path}".starts_with("/dev/fd/") { return false }
  found = file_details.metadata(path, follow) catch _ { return false }
  if found is some(details) { details.kind is :file } else { true }
}

// Removes what killed saves to this path left. A save takes the first hidden name that no running
// save has, and removes any file there. So this begins several saves at once, and abandons them
// all. `file_changes.remove_temps` would need access to the whole folder, and goes beyond this
// path.
fn clear_hidden_files(path: Path, count: Int) {
  if count == 0 { return }

  // If a save can't even begin, the real one will report the reason.
  io.save_or_print(path, _ => {
    clear_hidden_files(path, count - 1)
    fail io.error(path, :canceled)
  }) catch _ {}
}

// If a signal has come, this fails, and the signal ends the program once main returns.
fn stop_at_signal(signals: SignalQueue, path: Path) {
  signal = signals.next(wait: 0s) else return
  Signals.exit_with_signal(signal)
  fail io.error(path, :canceled)
}

// Writing takes about as long as mapping, so this thread writes while the others map what's next.
// It has to be this thread that writes, or the disk doesn't start on the bytes until the last sync.
fn save_to_file(edit listing: Survey, rows: RowWriter, path: Path, signals: SignalQueue) {
  claim listing.mapper == old listing.mapper

  file_changes.save_by_writer(path, (edit out) => {
    var parts: List<List<List<u8>>> = [[box_list.header().into_bytes()]]
    while not parts.is_empty() {
      stop_at_signal(signals, path)
      (_, next) = parallel.both_complete(
        () => {
          for pages in parts {
            for page in pages { out.add(page) }
          }
        },
        () => listing.next(marked => rows.pages(marked)),
      )

      parts = next
    }
  })
}

// This also works for a link, a pipe or a device, but can't write and map at once.
fn send(edit listing: Survey, rows: RowWriter, path: Path, signals: SignalQueue) {
  claim listing.mapper == old listing.mapper

  io.save_or_print(path, write => {
    write(box_list.header())
    while not listing.is_done() {
      stop_at_signal(signals, path)
      for pages in listing.next(marked => rows.pages(marked)) {
        for page in pages { write(page) }
      }
    }
  })
}
