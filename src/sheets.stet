// Works out which sheets a workbook was built with. `build` leaves out a sheet that would be empty,
// so one that's missing may have been renamed or deleted, or may never have been there.
import ./damage { Damage, damage }
import ./generation { name_in_title, sheet_title }
import ./model { Role }
import ./saved { Saved }
import ./tokens { spell_name }

// This includes a Results or a Workings that has been renamed. It fails if Inputs is lost, since no
// edit could be found then.
pub fn sheets_as_built(saved: Saved) -> List<Role> {
  if not Role.all.any(sheet => saved.has(sheet)) { fail no_inputs_sheet() }

  Role.all.filter(sheet => {
    is_lost = not saved.has(sheet) and has_traces_of(saved, sheet)
    if is_lost and sheet is :input { fail no_inputs_sheet() }
    is_lost or saved.has(sheet)
  })
}

pub fn no_inputs_sheet() -> Damage { damage("it has no Inputs sheet") }

// The formulas are searched first, so that a damaged Results or Workings is reported as that.
fn has_traces_of(saved: Saved, sheet: Role) -> Bool {
  (sheet is :input and has_formula(saved, formula => reads_a_third_sheet(formula)))
    or saved.has_text_elsewhere(text => is_title_on(sheet, text))
}

// Whether it's the sheet's own title, or for Inputs, an input's.
fn is_title_on(sheet: Role, text: Str) -> Bool {
  text == sheet_title(sheet)
    or (sheet is :input and name_in_title(text) is some(name) and spell_name(name) == name)
}

fn has_formula(saved: Saved, is_wanted: fn(Str) -> Bool) -> Bool {
  var is_found = false
  for sheet in [Role.result, Role.step] {
    saved.each_cell(sheet, (_, cell) => {
      if cell.formula is some(formula) and is_wanted(formula) { is_found = true }
    })
  }

  is_found
}

// As built, the only sheet besides Results and Workings is Inputs. A reference to a deleted sheet
// becomes `#REF!`, which counts too.
fn reads_a_third_sheet(formula: Str) -> Bool {
  formula.count("!") > formula.count("{Role.result.sheet}!") + formula.count("{Role.step.sheet}!")
}
