// Groups the downloads by release, and picks the release that the page recommends.
import ./download { Download }
import ./release { Release }
import ./series { Series, is_in_series }

// How the author wants the default chosen: a hold has a release's label, and a series is as typed.
pub type DefaultRule = newest | hold(Text) | series(Text)

pub data Group { release: Release, downloads: List<Download> }

// One release may be spelled 2.1 in one name and 2.1.0 in another, and answers to both.
pub fn Group.is_called(self, label: Str) -> Bool {
  @downloads.any(file => file.release.label == label)
}

pub type Catalog { pub readonly groups: List<Group>, pub readonly default_at: Size? }
  // The newest release comes first, and none comes twice.
  claim is_newest_first(@groups)
  claim holds_own_files(@groups)
  // A test release is never the default, and there is a default if any release is stable.
  claim if @default_at is some(at) {
    at < @groups.size and @groups[at].release.stage == :stable
  } else {
    every group in @groups { group.release.stage != :stable }
  }

spec fn is_newest_first(groups: [Group]) -> Bool {
  every at in 1..groups.size { groups[at].release.rank() < groups[at - 1].release.rank() }
}

spec fn holds_own_files(groups: [Group]) -> Bool {
  every group in groups {
    group.downloads.first()?.release == group.release
      and every file in group.downloads { file.release.rank() == group.release.rank() }
  }
}

// The default is the newest stable release that the rule asks for, or of all if there's none such.
pub fn Catalog.new(downloads: [Download], rule: DefaultRule) -> Catalog {
  claim every file: Download { has_file(result.groups, file) == downloads.has(file) }

  claim is_chosen_by(result, rule)

  var groups = List<Group>()
  for file in downloads { place(edit groups, file) }

  asked_for: Size? = match rule {
    :newest => none
    :hold(label) => newest_stable(groups, group => group.is_called(label))
    :series(text) => if Series.parse(text) is some(series) {
      newest_stable(groups, group => series.has(group.release))
    } else {
      none
    }
  }

  Catalog { default_at: asked_for else newest_stable(groups, _ => true), groups }
}

fn newest_stable(groups: [Group], is_wanted: fn(Group) -> Bool) -> Size? {
  groups.find_where(group => not group.release.is_test() and is_wanted(group))
}

// If the rule asks for any file, the default has one, and no newer release does. Otherwise no newer
// release is stable.
pub spec fn is_chosen_by(catalog: Catalog, rule: DefaultRule) -> Bool {
  at = catalog.default_at else return true
  if any group in catalog.groups { has_asked_for(group, rule) } {
    has_asked_for(catalog.groups[at], rule)
      and every newer in catalog.groups[..at] { not has_asked_for(newer, rule) }
  } else {
    every newer in catalog.groups[..at] { newer.release.stage != :stable }
  }
}

spec fn has_asked_for(group: Group, rule: DefaultRule) -> Bool {
  any file in group.downloads {
    match rule {
      :newest => false
      :hold(label) => is_stable_called(file, label)
      :series(text) => file.release.stage == :stable and is_in_series(file.release, text)
    }
  }
}

pub spec fn is_stable_called(file: Download, label: Str) -> Bool {
  file.release.stage == :stable and file.release.label == label
}

// Adds the file to its release's group, or starts that group in its place.
fn place(edit groups: List<Group>, file: Download) {
  proved require is_newest_first(groups) and holds_own_files(groups)
  claim is_newest_first(groups) and holds_own_files(groups)
  claim every other: Download {
    has_file(groups, other) == (other == file or has_file(old groups, other))
  }

  rank = file.release.rank()
  at = groups.find_where(group => not (rank < group.release.rank())) else groups.size
  if at < groups.size and groups[at].release.rank() == rank {
    groups[at].downloads.push(file)
  } else {
    groups.insert(at, Group { release: file.release, downloads: [file] })
  }
}

pub spec fn has_file(groups: [Group], file: Download) -> Bool {
  any group in groups { group.downloads.has(file) }
}

pub fn Catalog.default(self) -> read Group? { @groups[try @default_at] }

// The test releases that lead up to the next stable one, and any stable ones that are being held
// back.
pub fn Catalog.newer(self) -> [Group] { @groups[..@default_at else @groups.size] }

pub fn Catalog.older(self) -> [Group] { @groups[(@default_at else return []) + 1..] }
