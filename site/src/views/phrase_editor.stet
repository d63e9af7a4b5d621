// The screen where the traveler edits the phrase list.
import widgets/combobox { MultiSelect, Option }
import ../notebook
import ../rules/phrases { Meaning, Phrase, Refusal }
import ../rules/topics { Topic }
import ./score { TopicIcon }
import ./trial { Trial }

pub view PhraseEditor() {
  <div class="page-width screen">
    <header>
      <hgroup>
        <h1>"The phrase list"</h1>
        <p>
          "This is all that the reader knows about hotels. Change it, and every review is read again."
        </p>
      </hgroup>
      <button disabled={not notebook.has_own_phrases} on.click={notebook.restore_phrases()}>
        "Restore the original list"
      </button>
    </header>
    <Trial/>
    <div class="cards">
      for topic in Topic.all {
        <section>
          <h2><TopicIcon topic={topic}/>{topic.label}</h2>
          <Phrases owner={topic.label} label="Praise" meaning={Meaning { topic, tone: :praise }}/>
          <Phrases
            owner={topic.label}
            label="Complaints"
            meaning={Meaning { topic, tone: :complaint }}
          />
          <Phrases owner={topic.label} label="Names for it" meaning={Meaning { topic }}/>
        </section>
      }
      <section class="general">
        <hgroup>
          <h2>"Any topic"</h2>
          <p>"These go to the topic that's named nearest, as in “a great shower”."</p>
        </hgroup>
        <Phrases owner="Any topic" label="Praise" meaning={Meaning { tone: :praise }}/>
        <Phrases owner="Any topic" label="Complaints" meaning={Meaning { tone: :complaint }}/>
        <Phrases owner="Any topic" label="Phrases to skip" meaning={Meaning {}}/>
      </section>
    </div>
  </div>
}

view Phrases(owner: Str, label: Str, meaning: Meaning) {
  var problems = List<Text>()

  live listed = notebook.phrase_list.meaning(meaning)

  fn change(chosen: List<Option>) {
    texts = chosen.map(option => option.value)
    var added = List<Phrase>()
    @problems.clear()
    for text in texts {
      if @listed.has(text) { continue }
      phrase = Phrase { text, meaning }
      if phrase.refusal() is some(refusal) {
        @problems.push("“{text}” {reason(refusal)}")
      } else {
        added.push(phrase)
      }
    }

    // A phrase that was being reworded stays as it was if the new wording is refused.
    removed = if @problems.is_empty() { @listed.filter(text => not texts.has(text)) } else { [] }
    notebook.revise_phrases(removed, added)
  }

  <div class="phrases" data-tone={meaning.tone?.name else "neutral"}>
    <h3>{label}</h3>
    <MultiSelect
      aria-label="{owner}: {label}"
      placeholder="Add…"
      allows_custom={true}
      options={[]}
      chosen={@listed.map(text => Option { value: text, label: text })}
      on.change={change(value)}
    />
    if not @problems.is_empty() { <p class="danger" role="alert">{@problems.join(" ")}</p> }
  </div>
}

table reason(refusal: Refusal) -> Str {
  :no_words       => "has no words in it."
  :only_grammar   => "is grammar, which the reader handles by itself."
  :negated_praise => "has a negative in it, so it can't count as praise. List the complaint that it denies instead."
}
