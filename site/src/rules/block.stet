// An article is a list of these.
import ./roles { Role }

// A figure is a picture with a caption. An item's marker is its bullet or its number. Only code has
// line breaks in its text.
pub type Kind = heading(Role) | paragraph | item(marker: Text) | quote | figure | code

// An item's `depth` is how many others it's nested in.
pub data Block { kind: Kind, text: Text, depth: Int = 0 }

pub fn Block.role(self) -> Role {
  match @kind {
    :heading(role) => role
    :figure => :caption
    else => :body
  }
}
