// The path of a link.
import url

// The segments are percent-encoded. The last one is empty if the path ends with a slash, so the
// root is [""].
pub type LinkPath { pub readonly segments: List<Text> }
  claim @segments.size > 0

// Reads the path of a parsed URL, which is empty or begins with a slash.
pub fn LinkPath.parse(written: Str) -> LinkPath {
  resolved = url.remove_dot_segments(written)
  LinkPath { segments: resolved.trim_prefix("/").split('/').map(segment => Text(segment)) }
}

pub fn LinkPath.text(self) -> Text { "/" + @segments.join("/") }
