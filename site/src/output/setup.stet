// The setup block.
import ../rules/advice { advise }
import ../rules/catalog { Catalog }
import ../rules/download { Download }
import ../rules/instructions { steps_for }
import ../rules/machine { Machine }
import ../rules/project { Project, Setup }
import ./node { Node, words }

pub fn setup_steps(
  setup: Setup,
  visitor: Machine,
  project: Project,
  catalog: Catalog,
) -> List<Node> {
  offered: Download? = if advise(catalog, visitor) is :offer(offer) { offer.best } else { none }
  items = steps_for(setup, visitor, offered, project.base()).map(step => {
    var parts: List<Node> = [:text(step.text)]
    if not step.commands.is_empty() {
      parts.push(words(:pre, "dl-command", step.commands.join("\n")))
    }

    Node.element(:li, "", parts)
  })

  if items.is_empty() { [] } else { [:element(:ol, "dl-steps", items)] }
}
