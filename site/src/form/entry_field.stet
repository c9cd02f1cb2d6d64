// One field of the form for a defect, with its refusal beside it.
import ../rules/defect { Part, Urgency, Worsening }
import ../rules/years { first_year }
import ../wording
import ./draft { Field }

pub view EntryField(field: Field, text: Text, is_refused: Bool, on.enter: Text) {
  choices = choices_for(field)
  refusal: HtmlName? = if is_refused { "refusal-{field.name}" } else { none }

  <div class="field-{field.name}">
    <label>
      {caption_of(field)}
      if choices.is_empty() {
        <input
          id="field-{field.name}"
          autocomplete="off"
          autofocus={field == :title}
          inputmode={if field is :title | :remedy { "text" } else { "numeric" }}
          aria-invalid={is_refused}
          aria-describedby={refusal}
          value={text}
          on.input={on.enter(value)}
        />
      } else {
        <select
          id="field-{field.name}"
          aria-invalid={is_refused}
          aria-describedby={refusal}
          value={text}
          on.change={on.enter(value)}
        >
          <option value="" disabled>"Choose…"</option>
          for (name, label) in choices key name { <option value={name}>{label}</option> }
        </select>
      }
    </label>
    if is_refused {
      <small id="refusal-{field.name}" role="alert">{field.wanted}</small>
    }
  </div>
}

fn caption_of(field: Field) -> Text {
  match field {
    :remedy => "{field.label} (optional)"
    :from | :to | :height => "{field.label} (m)"
    :estimate => "{field.label} (£, at {first_year}'s prices)"
    else => field.label
  }
}

// The name and label of each choice. A field that's typed in has none.
fn choices_for(field: Field) -> List<(Text, Text)> {
  match field {
    :part => Part.all.map(it => (Text(it.name), Text(it.label)))
    :urgency => Urgency.all.map(it => (Text(it.name), Text(it.label)))
    :worsening => Worsening.all.map(it => (Text(it.name), wording.rate_of(it)))
    else => []
  }
}
