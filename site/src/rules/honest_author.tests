// An author takes the suggested patterns, and truthfully answers each question about the file that
// it's asked of. Whatever the files are called, none may then be read as another machine's.
import ./guess { guess_pattern }
import ./helpers { survey_of }
import ./ids
import ./machine { Processor, System, Target }
import ./pattern { Pattern }
import ./project { Project }
import ./suggest { suggest }

table SystemName | text: Str | system: System {
  unnamed        | ""        | :windows
  windows        | "win"     | :windows
  linux          | "linux"   | :linux
  ubuntu         | "Ubuntu"  | :linux
  mac            | "Mac版"   | :macos
  apple          | "苹果"    | :macos
  android        | "安卓"    | :android
  harmony        | "鸿蒙版"  | :harmony
}

table ProcessorName | text: Str  | processor: Processor | width: Str {
  unnamed           | ""         | :x64                 | "64"
  intel             | "x86_64"   | :x64                 | "64"
  arm64             | "arm64"    | :arm64               | "64"
  arm               | "arm"      | :arm32               | "32"
  armv8             | "armv8"    | :arm64               | "64"
  armv6             | "armv6"    | :other               | "32"
  apple             | "M1"       | :arm64               | "64"
  phytium           | "飞腾"     | :arm64               | "64"
  loongson          | "龙芯版"   | :loong64             | "64"
  riscv             | "riscv_64" | :riscv64             | "64"
  sunway            | "sw_64"    | :other               | "64"
}

type Layout = in_folders | in_name | run_together | folder_and_width

data Build { system: SystemName, processor: ProcessorName, is_newer: Bool }

fn Build.path(self, layout: Layout) -> Text {
  (system, processor) = (@system.text, @processor.text)
  stem = if @is_newer { "app-1.1" } else { "app-1.0" }
  path = match layout {
    :in_folders => "/{system}/{processor}/{stem}.zip"
    :in_name => "/{stem}_{system}_{processor}.zip"
    :run_together => "/{stem}-{system}{if processor == "" { "64" } else { processor }}.zip"
    :folder_and_width => "/{processor}/{stem}-{system}{@processor.width}.zip"
  }

  path.split('/').list().filter(part => part != "").join("/")
}

fn answered(truth: Map<Text, Target>) -> Project {
  var project = Project { listing: truth.keys().join("\n") }
  for _ in 0..3 {
    unread = survey_of(project).unread()
    for guess in suggest(unread, ids.next_in(project.patterns), project.glossary) {
      Target { system, processor } = truth.get(guess.example()) else panic("it was listed")
      project.patterns.push(Pattern { ..guess, system, processor })
    }

    for file in survey_of(project).readings {
      Target { system, processor } = truth.get(file.entry.path) else panic("it was listed")
      match file.problem() {
        some(:strange_system(word)) => project.glossary.systems[word] = system
        some(:strange_processor(word)) => project.glossary.processors[word] = processor
        // This is what Mend does.
        some(:conflict(_)) => {
          guess = guess_pattern(ids.next_in(project.patterns), file.entry.path)
          project.patterns.insert(0, Pattern { ..guess, system, processor })
        }
        else => {}
      }
    }
  }

  project
}

fn machines_of(builds: [Build], layout: Layout) -> Map<Text, Target> {
  Map.of(builds, build => {
    target = Target { system: build.system.system, processor: build.processor.processor }
    (build.path(layout), target)
  })
}

test "a file is read as its own machine's, or not at all" (builds: [Build; 5], layout: Layout) {
  truth = machines_of(builds, layout)
  for file in survey_of(answered(truth)).readings {
    :understood(_, target) = file.outcome else continue
    expect (file.entry.path, truth.get(file.entry.path)) == (file.entry.path, target)
  }
}

test "files that are sorted into folders are all understood" (builds: [Build; 5]) {
  for file in survey_of(answered(machines_of(builds, :in_folders))).readings {
    expect file.problem() is none
  }
}
