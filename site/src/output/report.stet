// Accounts for every listed file, by looking at the links that the finished page really has.
import ../rules/checksums
import ../rules/listing { Entry }
import ../rules/problem { Problem }
import ../rules/survey { Survey }
import ./node { Node, Sought, collect_links, has_link }

// Returns the files that the page doesn't link to, by path, each with the reason.
pub fn find_unplaced(survey: Survey, page: Node) -> Map<Text, Problem> {
  // Every listed file is either linked or reported, and never both.
  claim every entry in survey.entries {
    result.has(entry.path) == not has_link(page, Sought { path: entry.path })
  }

  var linked = Set<Text>()
  collect_links([page], edit linked)
  problems = Map.of(survey.readings, file => (file.entry.path, file.problem()))

  var unplaced = Map<Text, Problem>()
  for entry in survey.entries {
    if not linked.has(entry.path) { unplaced[entry.path] = reason_for(entry, problems) }
  }

  unplaced
}

fn reason_for(entry: Entry, problems: Map<Text, Problem?>) -> Problem {
  if entry.obstacles().first() is some(obstacle) { return obstacle }
  if problems.get(entry.path) is some(some(problem)) { return problem }
  if checksums.is_check(entry.path) { :checks_nothing } else { :in_no_block }
}
