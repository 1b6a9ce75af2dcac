import ../rules/helpers { survey_of }
import ../rules/project { Block, Content }
import ../samples/samples
import ./compose { compose }
import ./report { find_unplaced }

fn exported(project: Project) -> Text {
  standalone_page(project, compose(project, survey_of(project)))
}

test "whatever the blocks, a file is in the HTML just when it isn't reported" (
  contents: [Content?; 3],
) {
  set_time_limit(2m)
  blocks = contents.filter_map(content => Block { id: 0, content: try content })
  project = Project { ..samples.desktop_app(), address: "", blocks }
  survey = survey_of(project)
  page = compose(project, survey)
  (html, unplaced) = (standalone_page(project, page), find_unplaced(survey, page))
  for entry in survey.entries {
    expect html.contains("href='{entry.path}'") != unplaced.has(entry.path)
  }
}

test "what the builder types can't become markup" {
  html = exported(Project { ..samples.desktop_app(), title: "</title><script>alert(1)</script>" })
  expect html.count("<script>") == 1 and html.contains("&lt;script&gt;alert(1)")
}

test "a Chinese page says that it is one" {
  html = exported(samples.disk_images())
  expect html.contains(`<html lang="zh-CN">`) and html.contains("下载 清河 Linux 26.03")
  expect html.contains(`class="dl-page dl-jade"`)
}
