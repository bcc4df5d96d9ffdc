// Fields that several forms share.
import unicode
import widgets/toasts
import ../navigation
import ../rules/blades { Mass, Moment, Name }
import ../wording

pub view BalanceFields(edit mass: Mass?, edit moment: Moment?) {
  <label>"Mass, kg" <input required inputmode="numeric" value={edit @mass}/></label>
  <label>"Static moment, kg·m" <input required inputmode="numeric" value={edit @moment}/></label>
}

// It has no maxlength, which would cut a name short in silence, and counts some characters twice.
pub view NameField(label: Str, edit text: Text, ...input) {
  <label>{label} <input required autocomplete="off" value={edit @text} .../></label>
}

pub view Choice(label: Str, names: [Name], edit chosen: Text) {
  <label>
    {label}
    <select required value={edit @chosen}>
      for name in names { <option value={name}>{name}</option> }
    </select>
  </label>
}

// Stands in for a form that would have nothing to choose from.
pub view SetUpFirst(missing: Str) {
  <p class="alert">"The board needs {missing} first."</p>
  <footer>
    <button class="primary end" on.click={navigation.show(:setup)}>"Go to models and sites"</button>
  </footer>
}

// What was typed in a NameField. If it's blank or too long, this says so and returns none.
pub fn read_name(typed: Str) -> Name? {
  name = Name.of(unicode.trim(typed))
  if name is none { toasts.show(wording.bad_name("That name"), kind: :error) }

  name
}
