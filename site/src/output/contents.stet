// Which links each block has to have, for the claims about the page. None of this runs.
import ../rules/advice { Offer, advise }
import ../rules/catalog { Catalog, Group }
import ../rules/choices { Choices }
import ../rules/download { Download }
import ../rules/machine { Machine }
import ../rules/project { Content, Project }
import ../rules/survey { Survey }
import ./node { Node, Sought, has_link }

// The page has its blocks' links, and no others.
pub spec fn is_page_of(page: Node, project: Project, survey: Survey) -> Bool {
  every sought: Sought {
    has_link(page, sought)
      == any block in project.blocks { is_in_block(block.content, project, survey, sought) }
  }
}

pub spec fn is_in_block(
  content: Content,
  project: Project,
  survey: Survey,
  sought: Sought,
) -> Bool {
  catalog = survey.catalog
  match content {
    :button => is_on_a_card(catalog, project.choices_in(survey.folder), sought)
    :file_table(:default) =>
      catalog.default_at is some(at) and is_in_table(catalog.groups[at], sought)
    :file_table(:newer) => is_in_tables(catalog.newer(), sought)
    :file_table(:unread) => not sought.is_button
      and any entry in survey.unread_with_checks() { entry.path == sought.path }
    :archive(has_tests) => any group in catalog.older() {
      (has_tests or group.release.stage == :stable) and is_in_table(group, sought)
    }
    :setup(_) => false
  }
}

pub spec fn is_check_of(file: Download, sought: Sought) -> Bool {
  not sought.is_button and any check in file.checks { check.path == sought.path }
}

// A file is listed by a plain link, with one for each of its checks.
pub spec fn is_listed(file: Download, sought: Sought) -> Bool {
  (not sought.is_button and file.path == sought.path) or is_check_of(file, sought)
}

pub spec fn is_in_table(group: Group, sought: Sought) -> Bool {
  any file in group.downloads { is_listed(file, sought) }
}

pub spec fn is_in_tables(groups: [Group], sought: Sought) -> Bool {
  any group in groups { is_in_table(group, sought) }
}

// The best file is on the button, and the others are listed below it.
pub spec fn is_offered(offer: Offer, sought: Sought) -> Bool {
  offer.best.path == sought.path
    or is_check_of(offer.best, sought)
    or any file in offer.others { is_listed(file, sought) }
}

pub spec fn is_advised(
  catalog: Catalog,
  choices: Choices,
  visitor: Machine,
  sought: Sought,
) -> Bool {
  advise(catalog, choices, visitor) is :offer(offer) and is_offered(offer, sought)
}

// A visitor sees their own card, and nobody else's.
pub spec fn is_on_a_card(catalog: Catalog, choices: Choices, sought: Sought) -> Bool {
  match sought.visitor {
    some(visitor) => is_advised(catalog, choices, visitor, sought)
    none => any visitor in Machine.all { is_advised(catalog, choices, visitor, sought) }
  }
}
