// The download page as a tree. The preview draws it, the export writes it out, and the report of
// unplaced files reads its links, so those three can't drift apart.
import ../rules/machine { Machine }

pub type Tag =
  | div
  | header
  | section
  | h1
  | h2
  | h3
  | p
  | span
  | table
  | thead
  | tbody
  | tr
  | th
  | td
  | ol
  | li
  | pre

// A `fold` is shut until the visitor opens it. A `choice` is a button by which they name their
// machine, which decides the `only_for` that they see.
pub type Node =
  | text(Text)
  | element(Tag, class: Literal, children: List<Node>)
  | link(path: Text, class: Literal, children: List<Node>)
  | fold(summary: List<Node>, children: List<Node>)
  | only_for(Machine, children: List<Node>)
  | choice(Machine, label: Text)

pub fn words(tag: Tag, class: Literal, text: Str) -> Node { :element(tag, class, [:text(text)]) }
