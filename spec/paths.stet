// This package's own rules for a path's segments, written from README.md. The claims use these
// definitions, and the code doesn't.

// Whether a server could go up a folder, if it decodes a segment and then splits it at slashes,
// backslashes and semicolons.
pub spec fn climbs(plain: [u8]) -> Bool { plain.split_where(c => c is '/' | '\\' | ';').has("..") }

// Whether a segment that decodes to this text names something inside its folder.
pub spec fn stays_inside(plain: [u8]) -> Bool { plain != "" and plain != "." and not climbs(plain) }
