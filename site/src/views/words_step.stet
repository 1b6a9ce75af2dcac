// The third step, where the author says what the marked words mean.
import ../rules/glossary { always_means_test, hints_at_test, usual_stage }
import ../rules/machine { Processor, System }
import ../rules/release { Stage }
import ../rules/word_counts { WordCount, count_words }
import ../state/editor
import ./choosers { ProcessorChooser, SystemChooser }

live glossary = editor.project.glossary
live systems = count_words(editor.survey.readings, found => [found.system_word])
live processors = count_words(editor.survey.readings, found => [found.processor_word])

live stages =
  count_words(editor.survey.readings, found => found.stage_words.map(word => some(word)))

pub live unanswered = @systems.count(count => @glossary.system(count.word) is none)
  + @processors.count(count => @glossary.processor(count.word) is none)

fn set_system(word: Str, meaning: System?) {
  editor.change(project => set_meaning(edit project.glossary.systems, word, meaning))
}

fn set_processor(word: Str, meaning: Processor?) {
  editor.change(project => set_meaning(edit project.glossary.processors, word, meaning))
}

fn set_meaning<T: Copy + Owned>(edit meanings: Map<Text, T>, word: Str, meaning: T?) {
  if meaning is some(chosen) { meanings[word] = chosen } else { _ = meanings.swap_remove(word) }
}

fn set_is_test(word: Str, is_test: Bool) {
  editor.change(project => {
    project.glossary.stable_words.retain(other => other != word)
    if not is_test { project.glossary.stable_words.push(word) }
  })
}

pub view WordsStep() {
  <hgroup>
    <h2>"Check what the words mean"</h2>
    <p>
      "The usual ones are filled in. A file with a strange word stays off the page until you answer for it."
    </p>
  </hgroup>
  if @systems.is_empty() and @processors.is_empty() and @stages.is_empty() {
    <p class="empty">"Words show up here once a pattern has found them in a name."</p>
  }
  <WordList heading="Systems" tint="role-system" counts={@systems}>
    view meaning(word) {
      <SystemChooser
        aria-label="System for {word}"
        chosen={@glossary.system(word)}
        on.choose={set_system(word, value)}
      />
    }
  </WordList>
  <WordList heading="Processors" tint="role-processor" counts={@processors}>
    view meaning(word) {
      <ProcessorChooser
        aria-label="Processor for {word}"
        chosen={@glossary.processor(word)}
        on.choose={set_processor(word, value)}
      />
    }
  </WordList>
  <WordList heading="Stable or test" tint="role-release" counts={@stages}>
    view meaning(word) { <StageSwitch word={word}/> }
  </WordList>
}

view WordList(heading: Str, tint: Literal, counts: [WordCount], meaning: view(Text)) {
  if counts.is_empty() { return }
  <section class={tint}>
    <h3>{heading}</h3>
    <ul>
      for count in counts {
        <li>
          <code>{count.word}</code>
          <small data-tip="Such as {count.example}">{count.files.with_noun("file", "files")}</small>
          meaning(count.word)
        </li>
      }
    </ul>
  </section>
}

view StageSwitch(word: Str) {
  if always_means_test(word) {
    <span class="muted">"Always a test release"</span>
  } else if usual_stage(word) == Stage.stable {
    <span class="muted">"Stable"</span>
  } else {
    <label>
      <input
        type="checkbox"
        role="switch"
        aria-label="{word} means a test release"
        checked={@glossary.stage(word) != :stable}
        on.change={set_is_test(word, checked)}
      />
      "Means a test release"
    </label>
    if hints_at_test(word) {
      <small class="reach">
        "Inside the Release mark, “{word}” always means a test. This switch covers only the rest of the path."
      </small>
    }
  }
}
