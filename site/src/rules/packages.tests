// The revision in a package's name, such as the 1 of app_2.0-1_amd64.deb.
import ./advice { advise }
import ./catalog { Catalog }
import ./helpers { suggested_for, survey_of }
import ./machine { Machine }
import ./project { Project }

fn catalog_for(paths: [Text], held_at: Str = "") -> Catalog {
  survey_of(Project { ..suggested_for(paths.join("\n")), held_at }).catalog
}

// Each release, with its count of files.
fn releases(catalog: Catalog) -> List<(Text, Int)> {
  catalog.groups.map(group => (group.release.label, group.downloads.size))
}

fn on_button(catalog: Catalog, visitor: Machine) -> Text? {
  if advise(catalog, visitor) is :offer(offer) { offer.best.path } else { none }
}

const rebuilt: List<Text> = [
  "app_2.0-9_amd64.deb", "app_2.0-10_amd64.deb", "app_1.9-11_amd64.deb", "app-2.0-windows-x64.exe",
]

test "the button takes the higher of two revisions, however they're listed" (places: [u8; 4]) {
  catalog = catalog_for([0, 1, 2, 3].sorted_by(at => places[at]).map(at => rebuilt[at]))
  expect releases(catalog) == [("2.0", 3), ("1.9", 1)]
  expect catalog.default()?.release.label == "2.0"
  expect on_button(catalog, :linux_x64) == "app_2.0-10_amd64.deb"
}

test "a number that another download has too makes a release of its own" {
  catalog = catalog_for([
    "app-2024.09.1-394-windows-x64.exe", "app-2024.09.1-394-amd64.deb",
    "app-2024.09.1-380-windows-x64.exe", "app-2024.09.1-380-amd64.deb",
  ])
  expect releases(catalog) == [("2024.09.1-394", 2), ("2024.09.1-380", 2)]
  expect catalog.default()?.release.label == "2024.09.1-394"
}
