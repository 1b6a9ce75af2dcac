// The table and archive blocks.
import ../rules/catalog { Catalog, Group }
import ../rules/download { Download }
import ../rules/listing { Entry }
import ../rules/paths
import ../rules/project { Language }
import ../rules/sizes
import ./contents { is_check_of, is_in_tables, is_in_table }
import ./node { Node, Sought, any_has_link, has_link, words }
import ./phrases { Phrase, say }

pub fn default_table(catalog: Catalog, language: Language) -> List<Node> {
  claim every sought: Sought {
    any_has_link(result, sought)
      == (catalog.default_at is some(at) and is_in_table(catalog.groups[at], sought))
  }

  [file_table(catalog.default() else return [], language)]
}

// The newest is open, and the rest are folded, since there may be a month of nightly builds.
pub fn newer_tables(catalog: Catalog, language: Language) -> List<Node> {
  claim every sought: Sought {
    any_has_link(result, sought) == is_in_tables(catalog.newer(), sought)
  }

  groups = catalog.newer()
  newest = groups.first() else return []
  var nodes = List<Node>()
  if groups.any(group => group.release.is_test()) {
    nodes.push(words(:p, "dl-note", say(language, :test_warning)))
  }

  nodes.push(:element(:h3, "dl-release", release_title(newest, language)))
  nodes.push(file_table(newest, language))
  nodes + groups[1..].map(group => folded_table(group, language))
}

pub fn archive(catalog: Catalog, has_tests: Bool, language: Language) -> List<Node> {
  claim every sought: Sought {
    any_has_link(result, sought) == any group in catalog.older() {
      (has_tests or group.release.stage == :stable) and is_in_table(group, sought)
    }
  }

  groups = catalog.older().filter(group => has_tests or not group.release.is_test())
  groups.map(group => folded_table(group, language))
}

// Nothing is known of these files' releases or machines, so the table says nothing of them.
pub fn plain_table(entries: [Entry], listed_folder: Str) -> List<Node> {
  claim every sought: Sought {
    any_has_link(result, sought)
      == (not sought.is_button and any entry in entries { entry.path == sought.path })
  }

  if entries.is_empty() { return [] }
  rows = entries.map(entry => {
    label = paths.below(entry.path, listed_folder)
    name = Node.element(:td, "dl-file", [:link(entry.path, "dl-name", [:text(label)])])
    Node.element(:tr, "dl-row", [
      name,
      words(:td, "dl-size", entry.bytes.map(sizes.describe) else ""),
    ])
  })

  [:element(:table, "dl-table", [:element(:tbody, "", rows)])]
}

fn folded_table(group: Group, language: Language) -> Node {
  claim every sought: Sought { has_link(result, sought) == is_in_table(group, sought) }

  count = words(:span, "dl-count", say(language, :file_count(group.downloads.size)))
  :fold(release_title(group, language) + [count], [file_table(group, language)])
}

fn release_title(group: Group, language: Language) -> List<Node> {
  claim every sought: Sought { not any_has_link(result, sought) }

  label = words(:span, "dl-label", group.release.label)
  if group.release.is_test() {
    [label, words(:span, "dl-badge", say(language, :test_badge))]
  } else {
    [label]
  }
}

fn file_table(group: Group, language: Language) -> Node {
  claim every sought: Sought { has_link(result, sought) == is_in_table(group, sought) }

  files = group.downloads.sorted_by(file => {
    (Int(file.target.system), Int(file.target.processor), Int(file.format), file.path[..])
  })

  var columns: List<Column> = [:machine, :file]
  if files.any(file => file.bytes is not none) { columns.push(:size) }
  if files.any(file => not file.checks.is_empty()) { columns.push(:verify) }

  headings = columns.map(column => words(:th, column.class, say(language, column.heading)))
  rows = files.map(
    file => Node.element(:tr, "dl-row", columns.map(column => cell(file, column, language)))
  )
  :element(:table, "dl-table", [
    :element(:thead, "", [:element(:tr, "", headings)]),
    :element(:tbody, "", rows),
  ])
}

table Column | heading: Phrase | class: Literal {
  machine    | :machine        | "dl-machine"
  file       | :file           | "dl-file"
  size       | :size           | "dl-size"
  verify     | :verify         | "dl-verify"
}

fn cell(file: Download, column: Column, language: Language) -> Node {
  claim every sought: Sought {
    has_link(result, sought)
      == ((column == :file and not sought.is_button and file.path == sought.path)
        or (column == :verify and is_check_of(file, sought)))
  }

  :element(:td, column.class, match column {
    :machine => machine_of(file, language)
    :file => [:link(file.path, "dl-name", [:text(file.name())])]
    :size => [:text(file.bytes.map(sizes.describe) else "")]
    :verify => check_links(file, language)
  })
}

fn machine_of(file: Download, language: Language) -> List<Node> {
  claim every sought: Sought { not any_has_link(result, sought) }

  target = file.target
  system = if target.system == :other and file.system_word is some(word) {
    word
  } else {
    phrases.system_name(language, target.system)
  }

  if target.system == :source { return [words(:div, "dl-system", system)] }
  processor = if target.processor == :other and file.processor_word is some(word) {
    word
  } else {
    phrases.processor_name(language, target.system, target.processor)
  }

  [words(:div, "dl-system", system), words(:div, "dl-processor", processor)]
}

pub fn check_links(file: Download, language: Language) -> List<Node> {
  claim every sought: Sought { any_has_link(result, sought) == is_check_of(file, sought) }

  file.checks.map(check => Node.link(check.path, "dl-check", [
    :text(phrases.check_name(language, check)),
  ]))
}
