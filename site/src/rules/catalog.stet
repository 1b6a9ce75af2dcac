// Groups the downloads by release, and picks the release that the page recommends.
import ./download { Download }
import ./release { Release }

pub data Group { release: Release, downloads: List<Download> }

// One release may be spelled 2.1 in one name and 2.1.0 in another, and answers to both.
pub fn Group.is_called(self, label: Str) -> Bool {
  @downloads.any(file => file.release.label == label)
}

pub type Catalog { pub readonly groups: List<Group>, pub readonly default_at: Size? }
  // The newest release comes first, and none comes twice.
  claim is_newest_first(@groups)
  claim holds_own_files(@groups)
  // A test release is never the default, and there is a default if any release is stable.
  claim if @default_at is some(at) {
    at < @groups.size and @groups[at].release.stage == :stable
  } else {
    every group in @groups { group.release.stage != :stable }
  }

spec fn is_newest_first(groups: [Group]) -> Bool {
  every at in 1..groups.size { groups[at].release.rank() < groups[at - 1].release.rank() }
}

spec fn holds_own_files(groups: [Group]) -> Bool {
  every group in groups {
    group.downloads.first()?.release == group.release
      and every file in group.downloads { file.release.rank() == group.release.rank() }
  }
}

// The default is the newest stable release, unless `held_at` is the label of another stable one.
pub fn Catalog.new(downloads: [Download], held_at: Str = "") -> Catalog {
  claim every file: Download { has_file(result.groups, file) == downloads.has(file) }

  spec is_held = any file in downloads { is_stable_called(file, held_at) }
  claim if is_held {
    result.default_at is some(at)
      and any file in result.groups[at].downloads { is_stable_called(file, held_at) }
  }

  claim if not is_held and result.default_at is some(at) {
    every newer in result.groups[..at] { newer.release.stage != :stable }
  }

  var groups = List<Group>()
  for file in downloads { place(edit groups, file) }

  held = groups.find_where(group => not group.release.is_test() and group.is_called(held_at))
  Catalog { default_at: held else groups.find_where(group => not group.release.is_test()), groups }
}

pub spec fn is_stable_called(file: Download, label: Str) -> Bool {
  file.release.stage == :stable and file.release.label == label
}

// Adds the file to its release's group, or starts that group in its place.
fn place(edit groups: List<Group>, file: Download) {
  proved require is_newest_first(groups) and holds_own_files(groups)
  claim is_newest_first(groups) and holds_own_files(groups)
  claim every other: Download {
    has_file(groups, other) == (other == file or has_file(old groups, other))
  }

  rank = file.release.rank()
  at = groups.find_where(group => not (rank < group.release.rank())) else groups.size
  if at < groups.size and groups[at].release.rank() == rank {
    groups[at].downloads.push(file)
  } else {
    groups.insert(at, Group { release: file.release, downloads: [file] })
  }
}

pub spec fn has_file(groups: [Group], file: Download) -> Bool {
  any group in groups { group.downloads.has(file) }
}

pub fn Catalog.default(self) -> read Group? { @groups[try @default_at] }

// The test releases that lead up to the next stable one, and any stable ones that are being held
// back.
pub fn Catalog.newer(self) -> [Group] { @groups[..@default_at else @groups.size] }

pub fn Catalog.older(self) -> [Group] { @groups[(@default_at else return []) + 1..] }
