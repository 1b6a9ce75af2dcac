// Chooses what a button shows to a visitor.
import ./catalog { Catalog, Group, has_file }
import ./choices { Choice, Choices, bears_on, is_kept }
import ./download { Download }
import ./machine { Machine, System, is_wrong_for }

// Where a file for this machine was passed over, since it's kept to the tables.
pub type Withheld = nowhere | in_default | in_between

// `others` are the same release's other files for this machine. An offer `is_older` if the default
// release had none, and `withheld` is about the releases that it skips.
pub data Offer { best: Download, others: List<Download>, is_older: Bool, withheld: Withheld }

// All that are on the card, in order.
pub fn Offer.files(self) -> List<Download> { [@best] + @others }

pub type Advice = offer(Offer) | ask_system | ask_processor(System) | no_build | no_stable_release

pub fn advise(catalog: Catalog, choices: Choices, visitor: Machine) -> Advice {
  // A button never offers a file for the wrong machine, or one from a test release.
  claim if result is :offer(offer) {
    is_harmless(offer.best, visitor) and every file in offer.others { is_harmless(file, visitor) }
  }

  // A file that's kept to the tables for a visitor is never on their card.
  claim if result is :offer(offer) {
    every file in offer.files() { not is_kept(choices, file.path, visitor) }
  }

  // It offers only the catalog's files, and nothing while there's no default.
  claim if result is :offer(offer) {
    catalog.default_at is not none
      and has_file(catalog.groups, offer.best)
      and every file in offer.others { has_file(catalog.groups, file) }
  }

  // It offers the newest release that it can, from the default down, and all of its files that it
  // can. No Prefer has a part in that.
  claim if result is :offer(offer) and catalog.default_at is some(start) {
    any at in start..catalog.groups.size {
      catalog.groups[at].downloads.has(offer.best)
        and has_all_builds(offer.files(), catalog.groups[at].downloads, choices, visitor)
        and offer.is_older == (at != start)
        and is_true_of(offer.withheld, catalog.groups[start..at], choices, visitor)
        and every newer in start..at { not has_build(catalog.groups[newer], choices, visitor) }
    }
  }

  // The Prefers only say in which order.
  claim if result is :offer(offer) { follows_prefers(offer.files(), choices, visitor) }

  // A visitor is only asked for their processor if some answer leads to a file.
  claim if result is :ask_processor(system) and catalog.default_at is some(start) {
    any machine in Machine.all {
      machine.system == system
        and any at in start..catalog.groups.size { has_build(catalog.groups[at], choices, machine) }
    }
  }

  // A visitor whose machine is known leaves with a file if any of those releases has one for it.
  claim if result is not :offer(_)
      and visitor.processor is not none
      and catalog.default_at is some(start) {
    every at in start..catalog.groups.size { not has_build(catalog.groups[at], choices, visitor) }
  }

  default_at = catalog.default_at else return :no_stable_release
  system = visitor.system else return :ask_system
  for at in default_at..catalog.groups.size {
    invariant every newer in default_at..at {
      not has_build(catalog.groups[newer], choices, visitor)
    }

    group = catalog.groups[at]
    if group.release.is_test() { continue }
    files = best_first(group.downloads, choices, visitor)
    if files is [best, ..] {
      withheld = withheld_in(catalog.groups[default_at..at], choices, visitor)
      return :offer(Offer { best, others: files[1..], is_older: at != default_at, withheld })
    }

    // Asking is better than falling back to an old universal build.
    if visitor.processor is none and serves(group, choices, system) {
      return :ask_processor(system)
    }
  }

  :no_build
}

// The Prefers that match no file on any card that they're for.
pub fn idle_prefers(catalog: Catalog, choices: Choices) -> List<Choice> {
  var idle = choices.list.filter(choice => choice.effect == :prefer)
  for visitor in Machine.all {
    if idle.is_empty() { break }
    :offer(offer) = advise(catalog, choices, visitor) else continue
    files = offer.files()
    idle.retain(choice => not files.any(file => choices.favors(choice, file, visitor)))
  }

  idle
}

spec fn is_harmless(file: Download, visitor: Machine) -> Bool {
  not is_wrong_for(file.target, visitor) and file.release.stage == :stable
}

spec fn has_build(group: Group, choices: Choices, visitor: Machine) -> Bool {
  group.release.stage == :stable
    and any file in group.downloads { is_build(file, choices, visitor) }
}

spec fn is_build(file: Download, choices: Choices, visitor: Machine) -> Bool {
  file.format != :unknown
    and not is_wrong_for(file.target, visitor)
    and not is_kept(choices, file.path, visitor)
}

spec fn has_all_builds(
  card: [Download],
  files: [Download],
  choices: Choices,
  visitor: Machine,
) -> Bool {
  (every file in card { files.has(file) and is_build(file, choices, visitor) })
    and every file in files {
      if is_build(file, choices, visitor) { card.has(file) }
    }
}

spec fn follows_prefers(card: [Download], choices: Choices, visitor: Machine) -> Bool {
  every later in 0..card.size {
    every earlier in 0..later { may_precede(card[earlier], card[later], choices, visitor) }
  }
}

// The first Prefer that tells two files apart decides. If none does, the usual order holds.
spec fn may_precede(first: Download, second: Download, choices: Choices, visitor: Machine) -> Bool {
  match choices.list.first_where(
    choice => bears_on(choices, choice, :prefer, first.path, visitor)
      != bears_on(choices, choice, :prefer, second.path, visitor)
  ) {
    some(choice) => bears_on(choices, choice, :prefer, first.path, visitor)
    none => usual_rank(first) <= usual_rank(second)
  }
}

// Whether the note that goes with `withheld` is true of the releases that were skipped.
spec fn is_true_of(
  withheld: Withheld,
  skipped: [Group],
  choices: Choices,
  visitor: Machine,
) -> Bool {
  (withheld == :in_default) == (skipped.size > 0 and has_kept_file(skipped[0], choices, visitor))
    and (withheld == :nowhere)
      == every group in skipped { not has_kept_file(group, choices, visitor) }
}

spec fn has_kept_file(group: Group, choices: Choices, visitor: Machine) -> Bool {
  group.release.stage == :stable and any file in group.downloads {
    is_kept(choices, file.path, visitor) and any machine in Machine.all {
      (machine == visitor or (visitor.processor is none and machine.system == visitor.system))
        and not is_wrong_for(file.target, machine)
    }
  }
}

fn suits(file: Download, choices: Choices, visitor: Machine) -> Bool {
  file.format != :unknown
    and file.target.fits(visitor)
    and not choices.keeps_to_tables(file, visitor)
}

fn serves(group: Group, choices: Choices, system: System) -> Bool {
  system.machines().any(visitor => group.downloads.any(file => suits(file, choices, visitor)))
}

// The skipped releases begin with the default.
fn withheld_in(skipped: [Group], choices: Choices, visitor: Machine) -> Withheld {
  claim is_true_of(result, skipped, choices, visitor)

  match skipped.find_where(group => withholds(group, choices, visitor)) {
    none => :nowhere
    some(0) => :in_default
    some(_) => :in_between
  }
}

fn withholds(group: Group, choices: Choices, visitor: Machine) -> Bool {
  claim result == has_kept_file(group, choices, visitor)

  not group.release.is_test()
    and group.downloads.any(
      file => file.target.may_fit(visitor) and choices.keeps_to_tables(file, visitor)
    )
}

fn best_first(files: [Download], choices: Choices, visitor: Machine) -> List<Download> {
  claim has_all_builds(result, files, choices, visitor)
  claim follows_prefers(result, choices, visitor)

  suited = files.filter(file => suits(file, choices, visitor))
  prove is_strict_weak_order(
    suited,
    (a, b) => rank(a, choices, visitor) < rank(b, choices, visitor),
  )
  card = suited.sorted_by(file => rank(file, choices, visitor))
  prove every later in 0..card.size {
    every earlier in 0..later {
      not (rank(card[later], choices, visitor) < rank(card[earlier], choices, visitor))
    }
  }

  prove every later in 0..card.size {
    every earlier in 0..later { may_precede(card[earlier], card[later], choices, visitor) }
  } by {
    the_first_miss_decides(card[earlier], card[later], choices, visitor)
  }

  card
}

// False sorts before true, so each Prefer puts its files first.
fn rank(file: Download, choices: Choices, visitor: Machine) -> (List<Bool>, UsualRank) {
  (choices.list.map(choice => not choices.favors(choice, file, visitor)), usual_rank(file))
}

proof fn the_first_miss_decides(
  first: Download,
  second: Download,
  choices: Choices,
  visitor: Machine,
) {
  require not (rank(second, choices, visitor) < rank(first, choices, visitor))
  claim may_precede(first, second, choices, visitor)
}

type UsualRank = ((Int, Bool, Str), Int, Int, Int)

// Installers come before archives. A shorter name is usually the plain edition, and not "-debug".
// Of two revisions of one package, the higher comes first.
fn usual_rank(file: Download) -> UsualRank {
  kind = (Int(file.format), file.target.processor == :universal, file.edition[..])
  (kind, plain_size(file), -(file.revision else -1), file.name().size)
}

// A package's release is left out, so that revision 10 doesn't make a longer name than 9 does.
fn plain_size(file: Download) -> Int {
  name = file.name()
  if file.format.is_package() { name.replace(file.marked.label, "").size } else { name.size }
}
