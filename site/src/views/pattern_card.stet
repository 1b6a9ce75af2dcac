// One pattern: its name in pieces to click, the questions that it leaves open, and what it reads.
import icons { Icon }
import ../rules/machine { System }
import ../rules/pattern { Pattern, Role }
import ../rules/pieces
import ../rules/problem { Problem }
import ../state/editor
import ../state/patterns
import ./choosers { ProcessorChooser, SystemChooser }

pub view PatternCard(pattern: Pattern, pen: Role) {
  <article id="pattern-{pattern.id}" tabindex="-1" aria-label="Pattern {pattern.example()}">
    <Pieces pattern={pattern} pen={pen}/>
    <Answers pattern={pattern}/>
    <footer>
      <Tally pattern={pattern}/>
      <button
        class="ghost icon small"
        aria-label="Remove the pattern {pattern.example()}"
        data-tip="Remove"
        on.click={patterns.remove([pattern.id])}
      >
        <Icon name={icons.trash_2}/>
      </button>
    </footer>
  </article>
}

view Pieces(pattern: Pattern, pen: Role) {
  <div class="pieces role-{pen.name}">
    for at, piece in pattern.pieces key at {
      mark = piece.role else pen
      starts_mark = piece.role is not none and pattern.pieces.get(at - 1)?.role != piece.role
      <span class="slot role-{mark.name}" class.marked={piece.role is not none}>
        if pieces.is_separator(piece.text) {
          <span class="piece">{piece.text}</span>
        } else {
          <button
            class="plain piece"
            aria-pressed={piece.role == pen}
            on.click={patterns.change(pattern.id, it => it.toggle(at, pen))}
          >
            {piece.text}
          </button>
        }
        if starts_mark { <small>{mark.name}</small> }
      </span>
    }
    if pattern.ending != "" {
      <span class="slot muted"><span class="piece">".{pattern.ending}"</span></span>
    }
  </div>
}

view Answers(pattern: Pattern) {
  if not pattern.has_mark(:release) { return }
  if not pattern.has_mark(:system) {
    <label>
      <span>"No system is marked. These are for"</span>
      <SystemChooser
        chosen={pattern.system}
        on.choose={patterns.change(pattern.id, it => it.system = value)}
      />
    </label>
  }
  if not pattern.has_mark(:processor) and not is_source(pattern) {
    <label>
      <span>"No processor is marked. These are for"</span>
      <ProcessorChooser
        chosen={pattern.processor}
        on.choose={patterns.change(pattern.id, it => it.processor = value)}
      />
    </label>
  }
}

fn is_source(pattern: Pattern) -> Bool {
  marked = editor.project.glossary.system(pattern.marked_text(:system))
  (if pattern.has_mark(:system) { marked } else { pattern.system }) == System.source
}

view Tally(pattern: Pattern) {
  live problems: List<Problem> =
    patterns.matches.get(pattern.id)?.filter_map(file => file.problem()) else []
  live understood = (patterns.matches.get(pattern.id)?.size else 0) - @problems.size

  <div class="tally">
    if not pattern.has_mark(:release) {
      <span class="status warning">"Mark the release number"</span>
    } else {
      <span class="status" class.success={@understood > 0}>
        "Reads {@understood.with_noun("file", "files")}"
      </span>
    }
    if @problems.first() is some(problem) {
      <span class="status warning">"Stuck on {@problems.size}"</span>
      <span class="muted">{problem.explain()}</span>
    }
  </div>
}
