import ../rules/project { Block, Project }
import ../samples/samples
import ./helpers { unplaced_in }

test "the sample leaves two files, and a stray checksum makes three" {
  var project = samples.desktop_app()
  project.listing.add("gone-1.0.zip.sha256")
  expect unplaced_in(project).map((path, problem) => (path, problem)) == [
    ("2.10.0/inkstone_2.10.0_sw_64.deb", :strange_processor("sw_64")),
    ("README.txt", :no_pattern),
    ("gone-1.0.zip.sha256", :checks_nothing),
  ]
}

test "a list of checksums whose name was cut short is reported, and not linked" {
  var project = samples.desktop_app()
  project.listing = "inkstone_3.1_amd64.deb\ninkstone_3.1_checksum..>"
  expect unplaced_in(project).map((path, problem) => (path, problem))
    == [("inkstone_3.1_checksum..>", :cut_short)]
}

test "with only a button, just what it offers to someone is placed" {
  unplaced =
    unplaced_in(Project { ..samples.desktop_app(), blocks: [Block { id: 1, content: :button }] })
  expect not unplaced.has("2.9.0/inkstone-2.9.0-windows-x86.exe")
  expect unplaced.get("2.9.0/inkstone-2.9.0-windows-x64.exe") == Problem.in_no_block
  expect unplaced.get("2.8.0/SHA256SUMS") == Problem.checks_nothing

  // That's ten files of 2.10.0 and one of 2.9.0, each with a checksum file.
  expect unplaced.size == 42 - 22
}

expect unplaced_in(Project { ..samples.desktop_app(), blocks: [] }).size == 42
