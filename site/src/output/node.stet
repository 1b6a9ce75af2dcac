// The download page as a tree. The preview draws it, the export writes it out, and the report of
// unplaced files reads its links, so those three can't drift apart.

pub type Tag =
  | div
  | header
  | section
  | h1
  | h2
  | h3
  | p
  | span
  | table
  | thead
  | tbody
  | tr
  | th
  | td

// A `fold` is shut until the visitor opens it.
pub type Node =
  | text(Text)
  | element(Tag, class: Literal, children: List<Node>)
  | link(path: Text, class: Literal, children: List<Node>)
  | fold(summary: List<Node>, children: List<Node>)

pub fn words(tag: Tag, class: Literal, text: Str) -> Node { :element(tag, class, [:text(text)]) }
