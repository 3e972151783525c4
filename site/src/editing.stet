// Which form is open. A form for something new gets its id as it opens, so that sending it twice
// can't add it twice.
import page
import ./food_web { Id }

pub type Form = species(Id)

pub var form: Form? = none

pub fn open(chosen: Form) { @form = chosen }

pub fn close() { @form = none }

pub fn add_species() { open(:species(page.uuid())) }
