// Reads back what a project's finished page shows.
import ../rules/helpers as rule_helpers { setup, survey_of }
import ../rules/machine { Machine }
import ../rules/problem { Problem }
import ../rules/project { Block, Content, Project }
import ./compose { compose }
import ./node { Node }
import ./report { find_unplaced }

pub fn page_of(project: Project) -> Node { compose(project, survey_of(project)) }

pub fn unplaced_in(project: Project) -> Map<Text, Problem> {
  survey = survey_of(project)
  find_unplaced(survey, compose(project, survey))
}

// The text of each element or link of this class that the visitor can see.
pub fn texts_in(nodes: [Node], wanted: Str, visitor: Machine) -> List<Text> {
  nodes.flat_map(node => match node {
    :element(_, class, [:text(text)]) | :link(_, class, [:text(text)]) if class == wanted => [text]
    :element(_, _, children) | :link(_, _, children) | :fold(_, children) =>
      texts_in(children, wanted, visitor)
    :only_for(machine, children) if machine == visitor => texts_in(children, wanted, visitor)
    else => []
  })
}

pub fn shown(project: Project, class: Str, visitor: Machine) -> List<Text> {
  texts_in([page_of(project)], class, visitor)
}

// The files on the visitor's card, with the button's first.
pub fn on_card(project: Project, visitor: Machine) -> List<Text> {
  shown(Project { ..project, blocks: [Block { id: 1, content: :button }] }, "dl-name", visitor)
}

// With the usual blocks, these make every kind of block that can hold a link.
pub const other_links: List<Content> = [:file_table(:unread), setup("$ curl -O \{url}")]
