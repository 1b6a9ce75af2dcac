// The project that's being edited, and all that follows from it.
import ../output/compose { compose }
import ../output/report { find_unplaced }
import ../rules/listing
import ../rules/survey { Survey }
import ../samples/samples

pub var project = samples.desktop_app()

pub live listed = listing.parse(@project.listing)
pub live survey = Survey(@listed.entries, @project.patterns, @project.glossary, @project.held_at)
pub live page = compose(@project, @survey.catalog)
pub live base = @project.base()
pub live unplaced = find_unplaced(@survey, @page)
