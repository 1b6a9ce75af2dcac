// Chooses what a button shows to a visitor.
import ./catalog { Catalog, Group, has_file }
import ./choices { Choice, Choices }
import ./download { Download }
import ./machine { Machine, System, is_wrong_for }

// Where a file for this machine was passed over, since it's kept to the tables.
pub type Withheld = nowhere | in_default | in_between

// `others` are the same release's other files for this machine. An offer `is_older` if the default
// release had none, and `withheld` is about the releases that it skips.
pub data Offer { best: Download, others: List<Download>, is_older: Bool, withheld: Withheld }

// All that are on the card, in order.
pub fn Offer.files(self) -> List<Download> { [@best] + @others }

pub type Advice = offer(Offer) | ask_system | ask_processor(System) | no_build | no_stable_release

pub fn advise(catalog: Catalog, choices: Choices, visitor: Machine) -> Advice {
  // A button never offers a file for the wrong machine, or one from a test release.
  claim if result is :offer(offer) {
    is_harmless(offer.best, visitor) and every file in offer.others { is_harmless(file, visitor) }
  }

  // It offers only the catalog's files, and nothing while there's no default.
  claim if result is :offer(offer) {
    catalog.default_at is not none
      and has_file(catalog.groups, offer.best)
      and every file in offer.others { has_file(catalog.groups, file) }
  }

  // It offers the newest release that it can, from the default down.
  claim if result is :offer(offer) and catalog.default_at is some(start) {
    any at in start..catalog.groups.size {
      catalog.groups[at].downloads.has(offer.best)
        and offer.is_older == (at != start)
        and every newer in start..at { not has_build(catalog.groups[newer], choices, visitor) }
    }
  }

  // A visitor whose machine is known leaves with a file if any of those releases has one for it.
  claim if result is not :offer(_)
      and visitor.processor is not none
      and catalog.default_at is some(start) {
    every at in start..catalog.groups.size { not has_build(catalog.groups[at], choices, visitor) }
  }

  default_at = catalog.default_at else return :no_stable_release
  system = visitor.system else return :ask_system
  for at in default_at..catalog.groups.size {
    invariant every newer in default_at..at {
      not has_build(catalog.groups[newer], choices, visitor)
    }

    group = catalog.groups[at]
    if group.release.is_test() { continue }
    files = best_first(group.downloads, choices, visitor)
    if files is [best, ..] {
      withheld = withheld_in(catalog.groups[default_at..at], choices, visitor)
      return :offer(Offer { best, others: files[1..], is_older: at != default_at, withheld })
    }

    // Asking is better than falling back to an old universal build.
    if visitor.processor is none and serves(group, choices, system) {
      return :ask_processor(system)
    }
  }

  :no_build
}

// The Prefers that match no file on any card that they're for.
pub fn idle_prefers(catalog: Catalog, choices: Choices) -> List<Choice> {
  var idle = choices.list.filter(choice => choice.effect == :prefer)
  for visitor in Machine.all {
    if idle.is_empty() { break }
    :offer(offer) = advise(catalog, choices, visitor) else continue
    files = offer.files()
    idle.retain(choice => not files.any(file => choices.favors(choice, file, visitor)))
  }

  idle
}

spec fn is_harmless(file: Download, visitor: Machine) -> Bool {
  not is_wrong_for(file.target, visitor) and file.release.stage == :stable
}

spec fn has_build(group: Group, choices: Choices, visitor: Machine) -> Bool {
  group.release.stage == :stable and any file in group.downloads {
    file.format != :unknown
      and not is_wrong_for(file.target, visitor)
      and not choices.keeps_to_tables(file, visitor)
  }
}

fn suits(file: Download, choices: Choices, visitor: Machine) -> Bool {
  file.format != :unknown
    and file.target.fits(visitor)
    and not choices.keeps_to_tables(file, visitor)
}

fn serves(group: Group, choices: Choices, system: System) -> Bool {
  system.machines().any(visitor => group.downloads.any(file => suits(file, choices, visitor)))
}

// The skipped releases begin with the default.
fn withheld_in(skipped: [Group], choices: Choices, visitor: Machine) -> Withheld {
  match skipped.find_where(group => withholds(group, choices, visitor)) {
    none => :nowhere
    some(0) => :in_default
    some(_) => :in_between
  }
}

fn withholds(group: Group, choices: Choices, visitor: Machine) -> Bool {
  not group.release.is_test()
    and group.downloads.any(
      file => file.target.may_fit(visitor) and choices.keeps_to_tables(file, visitor)
    )
}

// Each Prefer puts its files first, as false sorts before true, and the usual order breaks the
// rest.
fn best_first(files: [Download], choices: Choices, visitor: Machine) -> List<Download> {
  claim every file in result { files.has(file) and suits(file, choices, visitor) }
  claim if result.is_empty() {
    every file in files { not suits(file, choices, visitor) }
  }

  files.filter(file => suits(file, choices, visitor)).sorted_by(file => {
    misses = choices.list.map(choice => not choices.favors(choice, file, visitor))
    (misses, usual_rank(file))
  })
}

// Installers come before archives. A shorter name is usually the plain edition, and not "-debug".
// Of two revisions of one package, the higher comes first.
fn usual_rank(file: Download) -> ((Int, Bool, Str), Int, Int, Int) {
  kind = (Int(file.format), file.target.processor == :universal, file.edition[..])
  (kind, plain_size(file), -(file.revision else -1), file.name().size)
}

// A package's release is left out, so that revision 10 doesn't make a longer name than 9 does.
fn plain_size(file: Download) -> Int {
  name = file.name()
  if file.format.is_package() { name.replace(file.marked.label, "").size } else { name.size }
}
