fn fitted_by(system: System, processor: Processor) -> List<Machine> {
  Machine.all.filter(machine => Target { system, processor }.fits(machine))
}

test "a build for one processor fits that machine alone" {
  expect fitted_by(:windows, :x86) == [:windows_x86]
  expect fitted_by(:macos, :x64) == [:macos_x64]
}

test "a universal build also fits a visitor whose processor is hidden" {
  expect fitted_by(:macos, :universal) == [:macos_arm64, :macos_x64, :macos]
}

test "a file for any computer doesn't fit a phone" {
  expect fitted_by(:any_computer, :arm64) == [:windows_arm64, :macos_arm64, :linux_arm64]
}

test "source code and rare machines' files fit nobody" {
  expect fitted_by(:source, :universal) == []
  expect fitted_by(:other, :x64) == []
  expect fitted_by(:linux, :other) == []
}

expect visitor_systems.all(system => machine_with(system).system == system)
