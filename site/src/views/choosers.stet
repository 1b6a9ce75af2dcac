// Fields for a system or a processor, which start out unanswered, and for an audience.
import ../rules/machine { Processor, System, visitor_systems }

pub view SystemChooser(chosen: System?, on.choose: System?, ...select) {
  <select class.unanswered={chosen is none} value={chosen} on.change={on.choose(value)} ...>
    <option value="">"Choose…"</option>
    for system in System.all { <option value={system.name}>{system.label}</option> }
  </select>
}

pub view ProcessorChooser(chosen: Processor?, on.choose: Processor?, ...select) {
  <select class.unanswered={chosen is none} value={chosen} on.change={on.choose(value)} ...>
    <option value="">"Choose…"</option>
    for processor in Processor.all {
      <option value={processor.name}>{processor.label}</option>
    }
  </select>
}

// An audience of none is everyone.
pub view AudienceChooser(chosen: System?, on.choose: System?, ...select) {
  <select value={chosen} on.change={on.choose(value)} ...>
    <option value="">"Everyone"</option>
    for system in visitor_systems { <option value={system.name}>{system.label}</option> }
  </select>
}
