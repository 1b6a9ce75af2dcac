// What holds of every page that `compose` makes, whatever its listing, marks and blocks. These are
// worded from the visitor's side, and follow from the claims of the steps that make the page.
import ../rules/advice { advise }
import ../rules/catalog { has_file }
import ../rules/choices { is_kept }
import ../rules/download { Download }
import ../rules/formats { can_open }
import ../rules/links { Base, leads_to, path_below }
import ../rules/listing { Listing, is_folderless, is_linkable, knows_its_folder }
import ../rules/machine { Machine, is_wrong_for }
import ../rules/meaning { is_plainly_test }
import ../rules/names { Name }
import ../rules/project { Content, Project }
import ../rules/survey { Survey }
import ./contents { is_check_of, is_in_block, is_in_table, is_page_of }
import ./node { Node, Sought, has_link }

spec fn has_block(project: Project, content: Content) -> Bool {
  any block in project.blocks { block.content == content }
}

pub proof fn a_button_has_the_advised_file(
  page: Node,
  project: Project,
  survey: Survey,
  visitor: Machine,
  path: Text,
) {
  require is_page_of(page, project, survey)
  claim has_link(page, Sought { path, visitor, is_button: true })
    == (has_block(project, :button)
      and advise(survey.catalog, project.choices_in(survey.folder), visitor) is :offer(offer)
      and offer.best.path == path)
}

pub proof fn a_button_does_no_harm(
  page: Node,
  project: Project,
  survey: Survey,
  visitor: Machine,
  path: Text,
) {
  require is_page_of(page, project, survey)
  require has_link(page, Sought { path, visitor, is_button: true })
  claim can_open(visitor, Name(path).ending) and not is_plainly_test(Name(path))
  claim not is_kept(project.choices_in(survey.folder), path, visitor)
  claim any file: Download {
    has_file(survey.catalog.groups, file)
      and file.path == path
      and file.release.stage == :stable
      and not is_wrong_for(file.target, visitor)
  }
}

// A choice is about downloads, so all that's let off is a checksum or a signature of one that
// stays.
pub proof fn a_kept_file_is_on_no_card(
  project: Project,
  survey: Survey,
  visitor: Machine,
  path: Text,
) {
  require is_in_block(:button, project, survey, Sought { path, visitor })

  spec choices = project.choices_in(survey.folder)
  claim not is_kept(choices, path, visitor) or any file: Download {
    has_file(survey.catalog.groups, file)
      and not is_kept(choices, file.path, visitor)
      and is_check_of(file, Sought { path })
  }
}

// So a tree's branch is never linked, nor a file whose folder is unknown, or whose name was cut
// short or garbled.
pub proof fn no_link_is_a_guess(page: Node, project: Project, survey: Survey, path: Text) {
  require is_page_of(page, project, survey)
  require has_link(page, Sought { path })
  claim is_linkable(survey.entries, path)

  prove every block in project.blocks {
    if is_in_block(block.content, project, survey, Sought { path }) {
      is_linkable(survey.entries, path)
    }
  } by {
    no_block_guesses(block.content, project, survey, path)
  }
}

proof fn no_block_guesses(content: Content, project: Project, survey: Survey, path: Text) {
  require is_in_block(content, project, survey, Sought { path })
  claim is_linkable(survey.entries, path)

  prove every group in survey.catalog.groups {
    if is_in_table(group, Sought { path }) { is_linkable(survey.entries, path) }
  }
}

// What `listing.parse`, `Survey.new` and `compose` claim, when each is given the last one's result.
spec fn is_made_from(listed: Listing, page: Node, project: Project, survey: Survey) -> Bool {
  knows_its_folder(listed, project.listing)
    and (survey.folder, survey.entries) == (listed.folder, listed.entries)
    and is_page_of(page, project, survey)
}

pub proof fn a_full_path_needs_its_folder(
  listed: Listing,
  page: Node,
  project: Project,
  survey: Survey,
  path: Text,
) {
  require is_made_from(listed, page, project, survey) and is_folderless(project.listing, listed)
  require path.starts_with("/")
  claim not has_link(page, Sought { path })

  if has_link(page, Sought { path }) { no_link_is_a_guess(page, project, survey, path) }
}

pub proof fn links_lead_below_the_listed_folder(
  listed: Listing,
  page: Node,
  project: Project,
  survey: Survey,
  path: Text,
) {
  require is_made_from(listed, page, project, survey) and listed.folder != ""
  require has_link(page, Sought { path })
  claim path_below(path, listed.folder) is not none
  claim if Base.parse(project.address) is some(address)
      and path_below(path, listed.folder) is some(below)
      and project.base(listed.folder).link_to(path) returns link {
    leads_to(link, address.folder, below)
  }

  no_link_is_a_guess(page, project, survey, path)
}

pub proof fn some_visitor_sees_each_link(page: Node, project: Project, survey: Survey, path: Text) {
  require is_page_of(page, project, survey)
  require has_link(page, Sought { path })
  claim any visitor in Machine.all { has_link(page, Sought { path, visitor }) }
}

// A new project has these three blocks.
pub proof fn the_usual_tables_show_every_file(
  page: Node,
  project: Project,
  survey: Survey,
  file: Download,
  visitor: Machine,
) {
  require is_page_of(page, project, survey)
  require has_block(project, :file_table(:default))
    and has_block(project, :file_table(:newer))
    and has_block(project, :archive(true))
  require has_file(survey.catalog.groups, file)
  claim has_link(page, Sought { path: file.path, visitor })
  claim every check in file.checks { has_link(page, Sought { path: check.path, visitor }) }
}
