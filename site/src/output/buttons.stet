// The button block. It has a card ready for every kind of visitor, so the exported page's script
// only has to pick a card, and never a file.
import ../rules/advice { Offer, advise }
import ../rules/catalog { Catalog }
import ../rules/choices { Choices }
import ../rules/download { Download }
import ../rules/machine { Machine, System, machine_with, visitor_systems }
import ../rules/project { Language, Project }
import ../rules/sizes
import ./contents { is_advised, is_listed, is_offered, is_on_a_card }
import ./node { Node, Sought, any_has_link, has_link, words }
import ./phrases { say }
import ./tables { check_links }

pub fn button_block(project: Project, catalog: Catalog, choices: Choices) -> List<Node> {
  claim every sought: Sought {
    any_has_link(result, sought) == is_on_a_card(catalog, choices, sought)
  }

  if catalog.groups.is_empty() { return [] }
  cards =
    Machine.all.map(visitor => Node.only_for(visitor, [card(visitor, project, catalog, choices)]))
  cards + [chooser(project.language)]
}

fn card(visitor: Machine, project: Project, catalog: Catalog, choices: Choices) -> Node {
  claim every sought: Sought {
    has_link(result, sought) == is_advised(catalog, choices, visitor, sought)
  }

  language = project.language
  var body: List<Node> = match advise(catalog, choices, visitor) {
    :offer(offer) => offered(offer, project, catalog)
    :ask_system => [
      words(:p, "dl-question", say(language, :which_system)),
      system_choices(language),
    ]
    :ask_processor(system) => [
      words(:p, "dl-question", say(language, :which_processor)),
      processor_choices(system, language),
      words(:p, "dl-hint", say(language, :finding_processor(system))),
    ]
    :no_build => [words(:p, "dl-question", say(language, :no_build))]
    :no_stable_release => [words(:p, "dl-question", say(language, :no_stable_release))]
  }

  if visitor != :unknown {
    name = phrases.machine_name(language, visitor)
    body.insert(0, words(:p, "dl-for", say(language, :your_machine(name))))
  }

  :element(:div, "dl-card", body)
}

fn offered(offer: Offer, project: Project, catalog: Catalog) -> List<Node> {
  claim every sought: Sought { any_has_link(result, sought) == is_offered(offer, sought) }

  (file, language) = (offer.best, project.language)
  action = say(language, :download("{project.title.trim()} {file.release.label}".trim()))
  face: List<Node> = [
    words(:span, "dl-action", action),
    words(:span, "dl-facts", facts(file, language)),
  ]
  name = words(:span, "dl-name", file.name())
  var nodes: List<Node> = [
    :link(file.path, "dl-button", face),
    :element(:p, "dl-chosen", [name] + check_links(file, language)),
  ]

  if offer.is_older and catalog.default() is some(default) {
    note = say(language, :fell_back(default.release.label, file.release.label, offer.withheld))
    nodes.push(words(:p, "dl-note", note))
  }

  if not offer.others.is_empty() {
    rows = offer.others.map(other => alternative(other, language))
    nodes.push(:element(:div, "dl-others", [words(:p, "", say(language, :also_here))] + rows))
  }

  nodes
}

fn alternative(file: Download, language: Language) -> Node {
  claim every sought: Sought { has_link(result, sought) == is_listed(file, sought) }

  link = Node.link(file.path, "dl-name", [:text(file.name())])
  :element(
    :p,
    "dl-other",
    [link, words(:span, "", facts(file, language))] + check_links(file, language),
  )
}

fn facts(file: Download, language: Language) -> Text {
  all: List<Text> = [
    file.edition,
    phrases.format_name(language, file.format),
    file.bytes.map(sizes.describe) else "",
  ]
  all.filter(fact => fact != "").join(" · ")
}

fn system_choices(language: Language) -> Node {
  claim every sought: Sought { not has_link(result, sought) }

  choices = visitor_systems.map(
    system => Node.choice(machine_with(system), phrases.system_name(language, system))
  )
  :element(:div, "dl-choices", choices)
}

fn processor_choices(system: System, language: Language) -> Node {
  claim every sought: Sought { not has_link(result, sought) }

  choices = system.machines().filter_map(
    machine => Node.choice(machine, phrases.processor_name(language, system, try machine.processor))
  )
  :element(:div, "dl-choices", choices)
}

fn chooser(language: Language) -> Node {
  claim every sought: Sought { not has_link(result, sought) }

  rows = visitor_systems.flat_map(system => [
    words(:p, "dl-system", phrases.system_name(language, system)),
    processor_choices(system, language),
  ])
  :element(:div, "dl-chooser", [:fold([:text(say(language, :change_machine))], rows)])
}
