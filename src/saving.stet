// Saves every box of the map. They're written as they're found, as there may be too many to keep.
import file_changes
import file_details
import io
import parallel
import ./batch { Batch }
import ./box_list { RowWriter }
import ./mapper { Mapper }
import ./survey { Survey }
import ./tally { Tally }

data Part { tally: Tally, pages: List<List<u8>> }

fn Part.of(marked: Batch, rows: RowWriter) -> Part {
  Part { tally: Tally.of_batch(marked), pages: rows.pages(marked) }
}

// Returns the tally of the boxes that were saved.
pub fn save_boxes(mapper: Mapper, path: Path) -> Tally {
  rows = RowWriter(mapper.grid)
  if is_ordinary_file(path) { save_to_file(mapper, rows, path) } else { send(mapper, rows, path) }
}

// A file that doesn't exist yet counts as one. If this can't tell, `send` will report the reason.
fn is_ordinary_file(path: Path) -> Bool {
  // On a Mac, these look like the files that they're open on.
  if "{path}".starts_with("/dev/fd/") { return false }
  found = file_details.metadata(path, follow: false) catch _ { return false }
  if found is some(details) { details.kind is :file } else { true }
}

// Writing takes about as long as mapping, so this thread writes while the others map what's next.
// It has to be this thread that writes, or the disk doesn't start on the bytes until the last sync.
fn save_to_file(mapper: Mapper, rows: RowWriter, path: Path) -> Tally {
  var tally = Tally {}, listing = Survey(mapper)
  file_changes.save_by_writer(path, (edit out) => {
    var parts: List<Part> = [Part { tally: Tally {}, pages: [box_list.header().into_bytes()] }]
    while not parts.is_empty() {
      (_, next) = parallel.both_complete(
        () => {
          for part in parts {
            for page in part.pages { out.add(page) }
          }
        },
        () => listing.next(mapper, marked => Part.of(marked, rows)),
      )

      for part in parts { tally.add(part.tally) }
      parts = next
    }
  })

  tally
}

// This also works for a link, a pipe or a device, but can't write and map at once.
fn send(mapper: Mapper, rows: RowWriter, path: Path) -> Tally {
  var tally = Tally {}, listing = Survey(mapper)
  io.save_or_print(path, write => {
    write(box_list.header())
    loop {
      parts = listing.next(mapper, marked => Part.of(marked, rows))
      if parts.is_empty() { break }
      for part in parts {
        tally.add(part.tally)
        for page in part.pages { write(page) }
      }
    }
  })

  tally
}
