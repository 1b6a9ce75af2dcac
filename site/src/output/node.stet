// The download page as a tree. The preview draws it, the export writes it out, and the report of
// unplaced files reads its links, so those three can't drift apart.
import ../rules/machine { Machine }

pub type Tag =
  | div
  | header
  | section
  | h1
  | h2
  | h3
  | p
  | span
  | table
  | thead
  | tbody
  | tr
  | th
  | td
  | ol
  | li
  | pre

// A `fold` is shut until the visitor opens it. A `choice` is a button by which they name their
// machine, which decides the `only_for` that they see.
pub type Node =
  | text(Text)
  | element(Tag, class: Literal, children: List<Node>)
  | link(path: Text, class: Literal, children: List<Node>)
  | fold(summary: List<Node>, children: List<Node>)
  | only_for(Machine, children: List<Node>)
  | choice(Machine, label: Text)

pub fn words(tag: Tag, class: Literal, text: Str) -> Node {
  claim every sought: Sought { not has_link(result, sought) }

  :element(tag, class, [:text(text)])
}

// A link that a claim looks for. With a `visitor`, it has to be where they can see it once the
// folds are open, and with `is_button`, it has to be a download button.
pub data Sought { path: Text, visitor: Machine? = none, is_button: Bool = false }

pub spec fn has_link(node: Node, sought: Sought) -> Bool {
  match node {
    :link(path, class, children) => (path == sought.path
        and (class == "dl-button" or not sought.is_button))
      or any child in children { has_link(child, sought) }
    :element(_, _, children) => any child in children { has_link(child, sought) }
    :fold(summary, children) => (any child in summary { has_link(child, sought) })
      or any child in children { has_link(child, sought) }
    :only_for(machine, children) => (sought.visitor is none or sought.visitor == machine)
      and any child in children { has_link(child, sought) }
    :text(_) | :choice(_, _) => false
  }
}

pub spec fn any_has_link(nodes: [Node], sought: Sought) -> Bool {
  any node in nodes { has_link(node, sought) }
}

// Adds the path of every file that the nodes link to.
pub fn collect_links(nodes: [Node], edit paths: Set<Text>) {
  claim every path: Text {
    paths.has(path) == ((old paths).has(path) or any_has_link(nodes, Sought { path }))
  }

  for at, node in nodes {
    invariant every path: Text {
      paths.has(path) == ((old paths).has(path) or any_has_link(nodes[..at], Sought { path }))
    }

    match node {
      :link(target, _, children) => {
        _ = paths.add(target)
        collect_links(children, edit paths)
      }
      :fold(summary, children) => {
        collect_links(summary, edit paths)
        collect_links(children, edit paths)
      }
      :element(_, _, children) | :only_for(_, children) => collect_links(children, edit paths)
      :text(_) | :choice(_, _) => {}
    }
  }
}
