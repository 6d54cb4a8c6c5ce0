// Reads an export that was kept with its run.
//
// server/attachments only sends a file to a client, and doesn't say what it named it. So this looks
// in its folder for a file that begins with the export, which the export's hash shows. If that
// module's layout changes, no export is found, but a wrong one is never read.
import codec
import cores
import error
import io
import sha256
import server/http { Request }
import server/slots
import ./intake { Accepted, Refused }
import ./run { Upload }
import ./sample { Milligrams }
import ./state { database }

// A small request can set a large export being read, so only this much is read at once.
const most_bytes_at_once = 128 << 20

// For a route that calls `read`. An upload may run past its own limit, so an export that was
// accepted can take longer to read than that.
pub const route_options = http.Options { cpu: 30s }

// Reads the export by today's rules with this mass, and returns what `pick` takes from it. It fails
// with `intake.Refused` if an upload would. A background job has no `request`.
pub fn read<R: Copy + Owned>(
  request: Request?,
  upload: Upload,
  mass: Milligrams,
  pick: pure fn(Accepted) -> R fails error.Error,
) -> R {
  size = upload.export.blob.size
  answer = slots.run_when_free_by_size("exports", size, most_bytes_at_once, 30s, () => {
    content = content_of(upload)
    if request is some(asking) {
      return asking.compute(() => answer_from(content, mass, pick))
    }

    cores.compute(() => answer_from(content, mass, pick))
      else fail error.unavailable("the reading was interrupted")
  }) else fail error.unavailable("too many exports are being read")

  match take answer {
    :picked(it) => it
    :refused(refused) => fail refused
  }
}

// A request's computation can only fail with an `error.Error`, so a refusal leaves it as a value.
type Answer<R> = picked(R) | refused(Refused)

fn answer_from<R: Owned>(
  content: [u8],
  mass: Milligrams,
  pick: pure fn(Accepted) -> R fails error.Error,
) -> Answer<R> {
  :picked(pick(intake.accept(content, mass) catch refused { return :refused(refused) }))
}

fn content_of(upload: Upload) -> List<u8> {
  found = find(upload) catch e {
    Log.line("the kept exports can't be read: {e}")
    fail error.unavailable("the export can't be read")
  }

  found else fail error.new(500, "a kept export is missing")
}

fn find(upload: Upload) -> List<u8>? {
  folder: Path = "{database.upload_folder().path}/blobs"

  // A file ends with a few bytes of the module's own.
  size = upload.export.blob.size
  most = size + size / 1_000 + 64

  // One method's exports may all be the same size, so the one saved nearest the upload goes first.
  candidates = io.list(folder)
    .filter(entry => entry.stat.kind is :file and size <= entry.stat.size <= most)
    .sorted_by(entry => (entry.stat.modified.moment() - upload.at).abs())
  for entry in candidates {
    var content = io.read("{folder}/{entry.name}") catch e {
      if e.reason is :missing { continue }  // It was a repeated upload's, which isn't kept.
      fail e
    }

    content.truncate(size)
    if codec.hex(sha256.sha256(content)) == upload.export.sha256 { return content }
  }

  none
}
