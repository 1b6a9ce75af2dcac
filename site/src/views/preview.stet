// The page as one visitor would see it, under the switch that picks the visitor.
import icons { Icon }
import ../output/phrases
import ../rules/machine { Machine, visitor_systems }
import ../rules/problem { Problem }
import ../state/editor
import ../state/workspace
import ./drawing { Drawn }

pub view Preview() {
  live is_phone = workspace.visitor.system is some(system) and not system.is_computer()

  <div class="preview">
    <VisitorSwitch/>
    <div class="window" class.phone={@is_phone}>
      <div class="address-bar">
        <Icon name={if @is_phone { icons.smartphone } else { icons.monitor }}/>
        <span>"{editor.base.link_to("index.html")}"</span>
      </div>
      <div
        class="dl-page dl-{editor.project.accent.name}"
        lang={editor.project.language.tag}
        role="region"
        aria-label="The download page"
        tabindex="0"
      >
        <Drawn nodes={[editor.page]}/>
        if what_is_missing() is some(hint) { <p class="missing">{hint}</p> }
      </div>
    </div>
  </div>
}

fn what_is_missing() -> Text? {
  if editor.survey.entries.is_empty() { return "Paste a listing, and the page takes shape here." }
  if not editor.survey.catalog.groups.is_empty() { return none }
  if editor.survey.entries.any(entry => entry.has_unknown_folder) {
    return Problem.unknown_folder.explain()
  }

  "No name has been understood yet. Mark one under Names, and answer any questions there and under Words."
}

view VisitorSwitch() {
  <div class="switch">
    <span>"Visitor"</span>
    <div class="segmented" role="group" aria-label="Visitor's system">
      for system in visitor_systems key system {
        <button
          aria-pressed={workspace.visitor.system == system}
          on.click={workspace.visit_as(system.machines()[0])}
        >
          {system.label}
        </button>
      }
      <button aria-pressed={workspace.visitor == :unknown} on.click={workspace.visit_as(:unknown)}>
        "Unknown"
      </button>
    </div>
    <span>"Processor"</span>
    <div class="segmented" role="group" aria-label="Visitor's processor">
      for machine in Machine.all key machine {
        if machine.system != workspace.visitor.system { continue }
        <button aria-pressed={workspace.visitor == machine} on.click={workspace.visit_as(machine)}>
          {processor_label(machine)}
        </button>
      }
    </div>
  </div>
}

fn processor_label(machine: Machine) -> Text {
  (some(system), some(processor)) = (machine.system, machine.processor) else return "Hidden"
  phrases.processor_name(:english, system, processor)
}
