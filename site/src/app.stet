import widgets/toasts
import ./output/compose { compose }
import ./rules/links { Base }
import ./rules/listing
import ./rules/survey { Survey }
import ./samples/samples
import ./views/drawing { Drawn }

var project = samples.desktop_app()

live survey =
  Survey(listing.parse(@project.listing).entries, @project.patterns, @project.glossary, "")

view Page() {
  <main class="dl-page dl-cinnabar">
    <Drawn nodes={[compose(@project, @survey.catalog)]} base={Base.beside_the_files()}/>
    <toasts.ToastList/>
  </main>
}
