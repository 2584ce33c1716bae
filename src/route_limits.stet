// The limits that several routes share.
import server/http

pub type PageSize = Int where 1 <= it <= 200

// The options of a route whose body has coordinates.
pub const with_shapes = http.Options { max_body: 1 << 20 }
