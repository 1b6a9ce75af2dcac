// Reads back what a project's finished page shows.
import ../rules/helpers as rule_helpers { survey_of }
import ../rules/machine { Machine }
import ../rules/project { Block, Project }
import ./compose { compose }
import ./node { Node }

// The text of each element or link of this class that the visitor can see.
pub fn texts_in(nodes: [Node], wanted: Str, visitor: Machine) -> List<Text> {
  nodes.flat_map(node => match node {
    :element(_, class, [:text(text)]) | :link(_, class, [:text(text)]) if class == wanted => [text]
    :element(_, _, children) | :link(_, _, children) | :fold(_, children) =>
      texts_in(children, wanted, visitor)
    :only_for(machine, children) if machine == visitor => texts_in(children, wanted, visitor)
    else => []
  })
}

pub fn shown(project: Project, class: Str, visitor: Machine) -> List<Text> {
  texts_in([compose(project, survey_of(project))], class, visitor)
}

// The files on the visitor's card, with the button's first.
pub fn on_card(project: Project, visitor: Machine) -> List<Text> {
  shown(Project { ..project, blocks: [Block { id: 1, content: :button }] }, "dl-name", visitor)
}
