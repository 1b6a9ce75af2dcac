// Fills a project's blocks from its catalog, to make the whole page.
import ../rules/catalog { Catalog }
import ../rules/machine { Machine }
import ../rules/project { Block, Content, Language, Project }
import ../rules/survey { Survey }
import ./buttons { button_block }
import ./contents { is_in_block, is_page_of }
import ./node { Node, Sought, any_has_link, has_link, words }
import ./phrases { Phrase, say }
import ./setup { setup_steps }
import ./tables

pub fn compose(project: Project, survey: Survey) -> Node {
  claim is_page_of(result, project, survey)

  sections = project.blocks.flat_map(block => fill(block, project, survey))
  :element(:div, "dl-sheet", [masthead(project)] + sections)
}

pub fn title_of(project: Project) -> Text {
  if project.title.is_blank() { say(project.language, :downloads) } else { project.title.trim() }
}

fn masthead(project: Project) -> Node {
  claim every sought: Sought { not has_link(result, sought) }

  var lines = List<Node>()
  if not project.mirror.is_blank() { lines.push(words(:p, "dl-mirror", project.mirror)) }
  lines.push(words(:h1, "dl-title", title_of(project)))
  if not project.tagline.is_blank() { lines.push(words(:p, "dl-tagline", project.tagline)) }
  :element(:header, "dl-masthead", lines)
}

// A block that has nothing to show is left off the page, heading and all.
pub fn fill(block: Block, project: Project, survey: Survey) -> List<Node> {
  claim every sought: Sought {
    any_has_link(result, sought) == is_in_block(block.content, project, survey, sought)
  }

  language = project.language
  catalog = survey.catalog
  heading = if block.heading.is_blank() {
    usual_heading(block.content, catalog, language)
  } else {
    block.heading
  }

  match block.content {
    :file_table(:default) => section(heading, tables.default_table(catalog, language))
    :file_table(:newer) => section(heading, tables.newer_tables(catalog, language))
    :file_table(:unread) =>
      section(heading, tables.plain_table(survey.unread_with_checks(), survey.folder))
    :archive(has_tests) => section(heading, tables.archive(catalog, has_tests, language))
    :button => section(heading, button_block(project, catalog, project.choices_in(survey.folder)))
    :setup(steps) => Machine.all.filter_map(visitor => {
      shown = section(heading, setup_steps(steps, visitor, project, survey))
      if shown.is_empty() { none } else { Node.only_for(visitor, shown) }
    })
  }
}

pub fn usual_heading(content: Content, catalog: Catalog, language: Language) -> Text {
  phrase: Phrase = match content {
    :file_table(:default) => :all_files(catalog.default()?.release.label else "…")
    :file_table(:newer) if catalog.newer().all(group => group.release.is_test()) => :test_releases
    :file_table(:newer) => :newer_releases
    :file_table(:unread) => :other_files
    :archive(_) => :older_releases
    :setup(steps) => :setting_up(steps.audience)
    :button => return ""
  }

  say(language, phrase)
}

fn section(heading: Str, take body: List<Node>) -> List<Node> {
  claim every sought: Sought {
    any_has_link(result, sought) == any_has_link(old body, sought)
  }

  if body.is_empty() { return [] }
  if not heading.is_blank() { body.insert(0, words(:h2, "dl-heading", heading)) }
  [:element(:section, "dl-block", body)]
}
