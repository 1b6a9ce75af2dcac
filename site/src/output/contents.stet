// Which links each block has to have, for the claims about the page. None of this runs.
import ../rules/catalog { Group }
import ../rules/download { Download }
import ./node { Sought }

pub spec fn is_check_of(file: Download, sought: Sought) -> Bool {
  not sought.is_button and any check in file.checks { check.path == sought.path }
}

// A file is listed by a plain link, with one for each of its checks.
pub spec fn is_listed(file: Download, sought: Sought) -> Bool {
  (not sought.is_button and file.path == sought.path) or is_check_of(file, sought)
}

pub spec fn is_in_table(group: Group, sought: Sought) -> Bool {
  any file in group.downloads { is_listed(file, sought) }
}

pub spec fn is_in_tables(groups: [Group], sought: Sought) -> Bool {
  any group in groups { is_in_table(group, sought) }
}
