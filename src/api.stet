// What the routes share: inputs that several of them take, and a refusal that several give.
import error
import json { Json }
import server/owned

// A name in the directory, or a reference.
pub type Name = Text
  where it.char_count() <= 100 and not it.is_blank(), "must have 1 to 100 characters"

// A list's `after` and `limit`, from the query string.
pub type Paging = owned.Wanted<100>

// The body of a request whose path says it all.
pub data NoFields is Json {}

pub fn reference_reused() -> error.Error {
  error.conflict("The site has used that reference for something else.", code: "reference_reused")
}
