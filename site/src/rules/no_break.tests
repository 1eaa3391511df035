// A tilde stands for a no-break space, in the page and in the answer.
fn put_back(text: Str, page: Str) -> Text {
  restored(text, page.replace("~", space)).replace(space, "~")
}

test put_back {
  "10 km off", "10~km off"           => "10~km off"
  "a  b\nc d", "a~ bc~d"             => "a~ b\nc~d"
  "  a b ", "~~a~b~"                 => "  a~b "
  "- a b\n1. c\nd e", "-~a~b1.~cd~e" => "- a~b\n1. c\nd~e"
  "a - b", "a~-~b"                   => "a~-~b"
  "Map\n10 km", "10~km"              => "Map\n10~km"
  "a  b", "a~b"                      => "a  b"
}
