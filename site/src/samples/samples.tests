import ../rules/advice { advise }
import ../rules/helpers { survey_of }

test "the desktop app's files are grouped and paired" {
  survey = survey_of(desktop_app())
  expect survey.catalog.groups.map(group => "{group.release.label}: {group.downloads.size}")
    == ["3.0.0-beta.2: 3", "2.10.0: 11", "2.10.0-rc.1: 2", "2.9.0: 5", "2.8.0: 4"]
  expect survey.catalog.groups.all(group => group.downloads.all(file => file.checks.size == 1))
  expect survey.unread() == ["README.txt"]
}

test "the disk images in the testing folder aren't the default" {
  catalog = survey_of(disk_images()).catalog
  expect catalog.groups.map(group => group.release.label) == ["27.03 testing", "26.03", "24.09"]
  expect catalog.default_at == 1
}

fn editions_offered(project: Project) -> List<Text> {
  survey = survey_of(project)
  advice = advise(survey.catalog, project.choices_in(survey.folder), :linux_x64)
  if advice is :offer(offer) { offer.files().map(file => file.edition) } else { [] }
}

test "the disk images show a choice of each kind at work" {
  expect editions_offered(disk_images()) == ["desktop", "base", "server"]
  expect editions_offered(Project { ..disk_images(), choices: [] })
    == ["base", "debug", "desktop", "server"]
}
