// A labeled text field, which offers the choices that match what has been typed.
import text_search
import widgets/combobox { Combobox }

const most_suggestions = 100

pub view SuggestingField(label: Str, hint: Str, edit text: Text, choices: [Text]) {
  live matches =
    Set.of(choices).keys().filter(it => it != "" and text_search.contains(it, @text)).sorted()

  <label>
    {label}
    <Combobox
      aria-label={label}
      text={@text}
      options={@matches.first_items(most_suggestions)}
      no_options=""
      on.input={@text = value}
      on.pick={@text = value}
    >
      view row(choice) { {choice} }
    </Combobox>
    <small>{hint}</small>
  </label>
}
