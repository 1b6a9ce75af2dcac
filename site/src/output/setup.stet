// The setup block.
import ../rules/advice { advise }
import ../rules/download { Download }
import ../rules/instructions { steps_for }
import ../rules/machine { Machine }
import ../rules/project { Project, Setup }
import ../rules/survey { Survey }
import ./node { Node, Sought, any_has_link, words }

pub fn setup_steps(setup: Setup, visitor: Machine, project: Project, survey: Survey) -> List<Node> {
  claim every sought: Sought { not any_has_link(result, sought) }

  advice = advise(survey.catalog, project.choices_in(survey.folder), visitor)
  offered: Download? = if advice is :offer(offer) { offer.best } else { none }

  items = steps_for(setup, visitor, offered, project.base(survey.folder)).map(step => {
    var parts: List<Node> = [:text(step.text)]
    if not step.commands.is_empty() {
      parts.push(words(:pre, "dl-command", step.commands.join("\n")))
    }

    Node.element(:li, "", parts)
  })

  if items.is_empty() { [] } else { [:element(:ol, "dl-steps", items)] }
}
