// Finds out whether a pack on offer can still be downloaded. A download is the only way that
// server/attachments has to read a stored file, so the server asks itself for one.
import net
import settings
import tasks
import time { YearMonth }
import server/attachments { File }
import ./state { database }

// Where this server listens.
pub data OwnAddress { host: net.Host, port: net.Port }

// The file on offer for this region and month, unless it's found to download whole. One that
// doesn't have the given `size` isn't looked at.
pub fn damaged_offer(region: Str, month: YearMonth, size: Int? = none) -> File? {
  (id, file) = try offered_file(region, month)
  if size is some(wanted) and wanted != file.blob.size { return none }

  // Whatever stops this download would stop a phone's too.
  if (downloaded_size(id) catch _ { none }) == file.blob.size { return none }

  // The pack may have been replaced or mended, and that file freed, since it was looked up.
  if offered_file(region, month) == (id, file) { file } else { none }
}

// The id of the pack on offer, and its file.
pub fn offered_file(region: Str, month: YearMonth) -> (Text, File)? {
  (id, pack) = try database.state().offered_pack(region, month)
  :offered(file) = pack.status else return none
  (id, file)
}

// How many of the pack's bytes arrive, or none if its download is refused. A download checks each
// part before sending it, and breaks off at one that's wrong.
fn downloaded_size(id: Str) -> Int? {
  address = settings.Given<OwnAddress>.get()
  server = net.connect(address.host, address.port)
  server.add("GET /packs/{id}/content HTTP/1.1\r\nhost: localhost\r\nconnection: close\r\n\r\n")
  var start = List<u8>()
  while not start.contains("\r\n\r\n") { start.extend(try next_piece(server)) }
  if not start.starts_with("HTTP/1.1 200 ") { return none }
  var size: Int = (try start.cut_bytes("\r\n\r\n").1).size
  while next_piece(server) is some(piece) { size += piece.size }
  size
}

// The limit is on each wait, so a large pack on a slow disk still gets through.
fn next_piece(server: net.Conn) -> List<u8>? { tasks.limit_waits(60s, () => server.next()) }
