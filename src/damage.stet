// Finds out whether the file of a pack on offer can still be downloaded.
import time { YearMonth }
import server/attachments { File }
import server/blobs
import ./state { database }

// The file on offer for this region and month, if it can't be read to its end. One that doesn't
// have the given `size` isn't looked at.
pub fn damaged_offer(region: Str, month: YearMonth, size: Int? = none) -> File? {
  file = try offered_file(region, month)
  if size is some(wanted) and wanted != file.blob.size { return none }

  // Reading makes the same checks as a download, so any failure would stop a phone too.
  blobs.read(database.upload_folder(), file.blob, 0, file.blob.size, _ => {}) catch _ {
    // Unless the pack was replaced, and its file freed, since it was looked up.
    if offered_file(region, month) == file { return file }
  }

  none
}

fn offered_file(region: Str, month: YearMonth) -> File? {
  (_, pack) = try database.state().offered_pack(region, month)
  :offered(file) = pack.status else return none
  file
}
