// Reads an export that was kept with its run.
//
// server/attachments only sends a file to a client, and doesn't say what it named it. So this looks
// in its folder for a file that begins with the export, which the export's hash shows. If that
// module's layout changes, no export is found, but a wrong one is never read.
import codec
import error
import io
import sha256
import server/http
import server/slots
import ./run { Upload }
import ./state { database }

// A small request can set a large export being read, so only this much is read at once.
const most_bytes_at_once = 128 << 20

// For a route that calls `with_export`. An upload may run past its own limit, so an export that was
// accepted can take longer to read than that.
pub const route_options = http.Options { cpu: 30s }

// Calls `work` with the export's bytes.
pub fn with_export<R: Owned>(upload: Upload, work: fn([u8]) -> R fails error.Error) -> R {
  slots.run_when_free_by_size("exports", upload.export.blob.size, most_bytes_at_once, 30s, () => {
    found = find(upload) catch e {
      Log.line("the kept exports can't be read: {e}")
      fail error.unavailable("the export can't be read")
    }

    work(found else fail error.new(500, "a kept export is missing"))
  }) else fail error.unavailable("too many exports are being read")
}

fn find(upload: Upload) -> List<u8>? {
  folder: Path = "{database.upload_folder().path}/blobs"

  // A file ends with a few bytes of the module's own.
  size = upload.export.blob.size
  most = size + size / 1_000 + 64

  // One method's exports may all be the same size, so the one saved nearest the upload goes first.
  candidates = io.list(folder)
    .filter(entry => entry.stat.kind is :file and size <= entry.stat.size <= most)
    .sorted_by(entry => (entry.stat.modified.moment() - upload.at).abs())
  for entry in candidates {
    var content = io.read("{folder}/{entry.name}") catch e {
      if e.reason is :missing { continue }  // It was a repeated upload's, which isn't kept.
      fail e
    }

    content.truncate(size)
    if codec.hex(sha256.sha256(content)) == upload.export.sha256 { return content }
  }

  none
}
