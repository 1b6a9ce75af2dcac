// The download page as a tree. The preview draws it, the export writes it out, and the report of
// unplaced files reads its links, so those three can't drift apart.
import ../rules/machine { Machine }

pub type Tag =
  | div
  | header
  | section
  | h1
  | h2
  | h3
  | p
  | span
  | table
  | thead
  | tbody
  | tr
  | th
  | td
  | ol
  | li
  | pre

// A `fold` is shut until the visitor opens it. A `choice` is a button by which they name their
// machine, which decides the `only_for` that they see.
pub type Node =
  | text(Text)
  | element(Tag, class: Literal, children: List<Node>)
  | link(path: Text, class: Literal, children: List<Node>)
  | fold(summary: List<Node>, children: List<Node>)
  | only_for(Machine, children: List<Node>)
  | choice(Machine, label: Text)

pub fn words(tag: Tag, class: Literal, text: Str) -> Node { :element(tag, class, [:text(text)]) }

pub spec fn count_links(node: Node, path: Str) -> Int {
  claim result >= 0

  match node {
    :link(target, _, _) => if target == path { 1 } else { 0 }
    :element(_, _, children) | :fold(_, children) | :only_for(_, children) =>
      children.sum(child => count_links(child, path))
    :text(_) | :choice(_, _) => 0
  }
}

// Adds the path of every file that the node links to.
pub fn Node.collect_links(self, edit paths: Set<Text>) {
  claim every path: Text {
    paths.has(path) == ((old paths).has(path) or count_links(self, path) > 0)
  }

  match self {
    :link(target, _, _) => _ = paths.add(target)
    :element(_, _, children)
      | :fold(_, children)
      | :only_for(_, children) => for at, child in children {
        invariant every path: Text {
          paths.has(path)
            == ((old paths).has(path) or children[..at].sum(done => count_links(done, path)) > 0)
        }

        child.collect_links(edit paths)
      }
    :text(_) | :choice(_, _) => {}
  }
}
