// What the routes of several modules share.
import server/http { Response }

// For the routes that work through whole uploads.
pub const heavy = http.Options { time_limit: 5m, cpu: 10s, memory: 2 << 30 }

pub type PageSize = Int where 1 <= it <= 10_000

pub fn as_download(path: Str, take contents: List<u8>) -> Response {
  http.user_file_download("application/octet-stream", path.cut_last('/').1 else path, contents)
}
