// One pattern: its name in pieces to click, the questions that it leaves open, and what it reads.
import icons { Icon }
import ../rules/machine { System }
import ../rules/names
import ../rules/pattern { Pattern, Role }
import ../state/editor
import ../state/patterns
import ./choosers { ProcessorChooser, SystemChooser }

pub view PatternCard(pattern: Pattern, pen: Role) {
  <article id="pattern-{pattern.id}" tabindex="-1" aria-label="Pattern {pattern.example()}">
    <Pieces pattern={pattern} pen={pen}/>
    <Answers pattern={pattern}/>
    <footer>
      <Tally pattern={pattern}/>
      <button
        class="ghost icon small"
        aria-label="Remove the pattern {pattern.example()}"
        data-tip="Remove"
        on.click={patterns.remove([pattern.id])}
      >
        <Icon name={icons.trash_2}/>
      </button>
    </footer>
  </article>
}

view Pieces(pattern: Pattern, pen: Role) {
  <div class="pieces role-{pen.name}">
    for at, piece in pattern.pieces key at {
      mark = piece.role else pen
      starts_mark = piece.role is not none and pattern.pieces.get(at - 1)?.role != piece.role
      <span class="slot role-{mark.name}" class.marked={piece.role is not none}>
        if names.is_separator(piece.text) {
          <span class="piece">{piece.text}</span>
        } else {
          <button
            class="plain piece"
            aria-pressed={piece.role == pen}
            on.click={patterns.change(pattern.id, it => it.toggle(at, pen))}
          >
            {piece.text}
          </button>
        }
        if starts_mark { <small>{mark.name}</small> }
      </span>
    }
    if pattern.ending != "" {
      <span class="slot muted"><span class="piece">".{pattern.ending}"</span></span>
    }
  </div>
}

view Answers(pattern: Pattern) {
  if not pattern.has_mark(:release) { return }
  if not pattern.has_mark(:system) {
    <label>
      "No system is marked. These are for"
      <SystemChooser
        chosen={pattern.system}
        on.choose={patterns.change(pattern.id, it => it.system = value)}
      />
    </label>
  }
  if not pattern.has_mark(:processor) and not is_source(pattern) {
    <label>
      "No processor is marked. These are for"
      <ProcessorChooser
        chosen={pattern.processor}
        on.choose={patterns.change(pattern.id, it => it.processor = value)}
      />
    </label>
  }
}

fn is_source(pattern: Pattern) -> Bool {
  marked = editor.project.glossary.system(pattern.marked_text(:system))
  (if pattern.has_mark(:system) { marked } else { pattern.system }) == System.source
}

view Tally(pattern: Pattern) {
  live matched = patterns.matches.get(pattern.id)?.size else 0
  live stuck = patterns.matches.get(pattern.id)?.count(file => file.problem() is not none) else 0

  if not pattern.has_mark(:release) {
    <span class="status warning">"Mark the release number"</span>
  } else {
    <span class="status" class.success={@matched > @stuck}>
      "Reads {(@matched - @stuck).with_noun("file", "files")}"
    </span>
    if @stuck > 0 { <span class="status warning">"Stuck on {@stuck}"</span> }
  }
}
